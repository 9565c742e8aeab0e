test "no letter makes a new name by its case" {
  for code in 0..0x20000 {
    letter = Char.of(u32(code)) else continue
    if unicode.upper_char(letter) == unicode.lower_char(letter) { continue }

    name = "a{letter}b"
    for cased in [unicode.upper(name), unicode.lower(name), unicode.nfd(name)] {
      expect as_seen(cased) == as_seen(name)
    }
  }
}

test "every i is one letter, whatever accents it has, and an accent still counts" {
  accents = ["", "\u{301}", "\u{302}", "\u{323}", "\u{328}"]
  (first, second) = (each(accents), each(accents))
  for written in ["i", "I", "ı", "İ", "I\u{307}"] {
    expect (as_seen("v{written}{first}n") == as_seen("vi{second}n")) == (first == second)
    expect as_seen("{written}ż") != as_seen("{written}z")
  }
}
