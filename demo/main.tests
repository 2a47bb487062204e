import system { FakeLog, FakeStdout }

test "the tester logs four times as many cells as it did before its first collection" {
  var stdout = FakeStdout.new()
  code = with Console = edit stdout, Log = FakeLog.new() { main() }
  expect code == 0
  expect stdout.out.utf8_lossy().trim_end() == """
    cell 124 is the first to need compact
    cell 131 is the first to need trim
    cell 177 is the first to need narrow
    cell 296 is the first to need pack
    cell 501 is refused: out of memory by 18 bytes
    all 500 entries read back as they were written

    dropping the last 10 entries, and retesting from the first
    retest 9 is refused: out of memory by 21 bytes

    stage           runs     reshaped  bytes saved       undone
    compact          114            0       11,468            0
    trim              72          389       10,821           43
    narrow            39          501       27,602           14
    pack              10          505       17,150            5
    """
}
