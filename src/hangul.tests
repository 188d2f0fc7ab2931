fn only_syllable(text: Str) -> Syllable { read_words(text)[0].syllables[0] }

test "a syllable is taken apart into its letters" {
  bear = only_syllable("곰")
  expect bear.initial() == [:giyeok]
  expect bear.vowel() == Vowel { lying: :o }
  expect bear.final() == [:mieum]

  crowded = only_syllable("쀍")
  expect crowded.initial() == [:bieup, :bieup]
  expect crowded.vowel() == Vowel { lying: :u, standing: :e }
  expect crowded.final() == [:rieul, :giyeok]

  expect only_syllable("가").final().is_empty()
  expect only_syllable("힣").final() == [:hieut]
}

test "spaces separate words" {
  expect read_words(" 바다  곰 ").map(word => word.syllables.size) == [2, 1]
  expect read_words(" ").is_empty()
}

test "a keyboard's full-width space and pasted text's no-break space separate words" {
  space = each("\u{3000}", "\u{A0}")
  expect read_words("바다{space}곰{space}") == read_words("바다 곰")
  expect read_words(space).is_empty()
}

test "letters that are stored one by one are joined" {
  expect read_words("\u{1100}\u{1169}\u{11B7}") == read_words("곰")
}

test "anything but a whole syllable is refused" {
  expect read_words("곰 bear") fails NotASyllable { word: "bear", char: 'b' }
  expect read_words("곰ㅏ") fails NotASyllable { word: "곰ㅏ", char: 'ㅏ' }
}
