test "a name is blank just when nothing is left of it to compare" (name: Text) {
  expect is_blank(name) == key(name).is_empty()
}

test "spacing a name evenly leaves it the same name" (name: Text) {
  expect key(evenly_spaced(name)) == key(name)
  expect key(evenly_spaced("\u{feff}{name}\u{2060} \u{200b}")) == key(name)
}

test "every default ignorable character is blank, and is ignored inside a word" {
  var count = 0
  for code in 0..0xe1000 {
    c = Char.of(code) else continue
    if not unicode.is_default_ignorable(c) { continue }
    expect is_blank(" {c} ") and key("Ma{c}ple St") == key("Maple St")
    count += 1
  }

  expect count == 4_174
}

test "capitals make no difference to any letter" {
  for code in 0..0x20000 {
    letter = "{Char.of(code) else continue}"
    expect key(unicode.upper(letter)) == key(letter) and key(unicode.lower(letter)) == key(letter)
  }
}

expect key("Żabia") != key("Zabia") and key("Işık") != key("Isık") and key("Elm St") != key("ElmSt")
