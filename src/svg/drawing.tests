test "a name of over 60 columns loses its middle" {
  (head, tail) = ("a".repeat(29), "z".repeat(30))
  expect shown_name("{head}m{tail}") == "{head}m{tail}"
  expect shown_name("{head}mm{tail}") == "{head}…{tail}"

  // Neither a wide character nor an emoji that's made of several is split.
  wide = each("東", "🇯🇵", "👨\u{200d}👩\u{200d}👧")
  expect shown_name(wide.repeat(30)) == wide.repeat(30)
  expect shown_name(wide.repeat(31)) == "{wide.repeat(14)}…{wide.repeat(15)}"
}
