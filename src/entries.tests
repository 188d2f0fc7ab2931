fn listed(argument: Str) -> Text { list(read_argument(argument)) }

test "a word may have a reading, a meaning, both or neither" {
  expect listed("곰 한강/Han-gang 꽃잎/kkonnip=petal")
    == "곰\tgom\n한강\tHan-gang\n꽃잎\tkkonnip\tpetal\n"
  expect read_argument("곰 한강/Han-gang 문=door").map(entry => entry.is_annotated())
    == [false, true, true]
}

test "a meaning runs to the end of its argument, less the spaces around it" {
  expect listed("곰 문= front  door/문\u{3000}") == "곰\tgom\n문\tmun\tfront  door/문\n"
}

test "a word's letters are joined, and a meaning's are left as typed" {
  expect listed("\u{1100}\u{1169}\u{11B7}=\u{338}Ba\u{308}r") == "곰\tgom\t\u{338}Ba\u{308}r\n"
}

test "a meaning has 1 to 24 code points, however many bytes they take" {
  (char, count) = (each("a", "熊", "🐻", "\u{301}", "\u{200D}"), each(1, 24))
  expect read_argument("곰= {char.repeat(count)} ")[0].meaning == char.repeat(count)
  expect read_argument("곰={char.repeat(25)}") fails BadEntry.bad_meaning(_)
}

test "a blank meaning is refused, and so is one with = or what a picture can't hold" {
  meaning = each(
    "",
    " \u{A0}",
    "bear 문=door",
    "a\tb",
    "a\nb",
    "\u{1B}",
    "\u{7F}",
    "\u{9F}",
    "\u{FFFE}",
    "\u{FFFF}",
    system.decode_file_name([0x42, 0xE4, 0x72]),
  )
  expect read_argument("곰={meaning}") fails BadEntry.bad_meaning(_)
}

test "a private-use character is kept, even one that looks like a stray byte" {
  expect listed(system.decode_file_name("곰=\u{10FEE4}")) == "곰\tgom\t\u{10FEE4}\n"
}

test "a reading has 1 to 40 ASCII letters or hyphens" {
  good = each("a", "-", "Zz".repeat(20))
  expect read_argument("곰/{good}")[0].reading() == good

  // U+212A, the kelvin sign, would be a K if its letters were joined.
  bad = each("", "a".repeat(41), "gom1", "gŏm", "g/m", "g_m", "\u{212A}")
  expect read_argument("곰/{bad}{each("", "=bear")}") fails BadEntry.bad_reading(_)
}

test "a meaning or a reading has to touch its word" {
  expect read_argument(
    each("=bear", " =bear", "곰 =bear", "곰/gom\u{3000}=bear")
  ) fails BadEntry.stray_meaning("bear")
  expect read_argument(each("/gom", "곰 /gom", "/gom=bear")) fails BadEntry.stray_reading("gom")
}

test "what isn't a word is refused, even if its meaning is in Hangul" {
  expect read_argument("bear=곰") fails hangul.NotASyllable { word: "bear", char: 'b' }
}
