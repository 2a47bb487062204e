# Prints README.md's nth block in a language.
block() {
  awk -v fence="\`\`\`$1" -v n="$2" '
    $0 == "```" { inside = 0 }
    inside { print }
    $0 == fence && ++seen == n { inside = 1 }
  ' "$package/README.md"
}
