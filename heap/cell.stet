// A cell is what a register, a list's item or a record's field holds: an integer, or a reference to
// an object.
//
// An address takes 16 bits, so the lowest 65,536 values of an i32 stand for references, and every
// other value stands for itself. That leaves integers with no tag to add or remove.

// The most memory that an address can reach.
pub const address_space = 1 << 16

const first_reference = -(1 << 31)

pub type Cell = i32
pub type Address = Int where 0 <= it < address_space
pub type Number = Int where first_reference + address_space <= it < 1 << 31

// The bytes that a cell is stored in. A list of small integers can have narrow ones.
pub type Width = Int where it == 1 or it == 2 or it == 4

pub const full_width: Width = 4

// The narrowest cell that this reads back from unchanged.
pub fn width_for(cell: Cell) -> Width {
  claim (result == 1) == (i32(i8.wrap(cell)) == cell)
  claim (result <= 2) == (i32(i16.wrap(cell)) == cell)
  claim if address_in(cell) is not none { result == full_width }

  match cell {
    -128..=127 => 1
    -32_768..=32_767 => 2
    else => full_width
  }
}

pub fn reference_to(address: Address) -> Cell {
  claim address_in(result) == address

  i32(first_reference + address)
}

// Returns none if the cell holds an integer.
pub fn address_in(cell: Cell) -> Address? {
  claim (result is none) == (Number.of(cell) is not none)

  Address.of(Int(cell) - first_reference)
}
