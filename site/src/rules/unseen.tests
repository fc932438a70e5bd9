expect tidy("  Do \t koszyka\n") == "Do koszyka"

test "tidying takes out Unicode's direction controls, and no other character" {
  controls = unicode.property_ranges("Bidi_Control") else panic("no such property")
  for code in 0..0x10000 {
    c = Char.of(code) else continue
    is_control = controls.chunks(2).any(range => range[0] <= code <= range[1])
    expect tidy("a{c}b") == if is_control { "ab" } else if is_gap(c) { "a b" } else { "a{c}b" }
  }
}
