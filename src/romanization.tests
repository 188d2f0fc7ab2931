import ./samples { Spelling, every_syllable, syllables_from, text_of }

fn said(text: Str) -> Text {
  hangul.read_words(text).map(word => reading_of(word.syllables)).join(" ")
}

test "some finals merge with the ㅎ of 혀, 혔 or 히" {
  expect said("닫히다 갇혔다 잡혀 막히다 막힌 특히 밝히다 넓히다 맞히다 앉혀 입힙니다")
    == "dachida gachyeotda japyeo makida makin teuki balkida neolpida machida anchyeo ipimnida"
}

test "ㄴ and ㅁ don't merge with 히, and no final merges with the ㅎ of 하, 학, 현 or 형" {
  expect said("축하 입학 집현전 맏형 천천히 열심히 생각하다")
    == "chukha iphak jiphyeonjeon mathyeong cheoncheonhi yeolsimhi saenggakhada"
}

test "before ㄱ, a final ㄺ is l, except in five nouns" {
  expect said("읽고 읽기 맑게 읽다 읽어") == "ilgo ilgi malge ikda ilgeo"
  expect said("닭고기 흙과 칡과 삵과 산기슭과") == "dakgogi heukgwa chikgwa sakgwa sangiseukgwa"
}

test "a ㄷ or ㅌ that moves into 여 or 였 is j or ch, as it is before ㅣ" {
  expect said("붙여 붙였다 붙이다 먹여") == "buchyeo buchyeotda buchida meogyeo"
}

test "compounds are read by their spelling, so they need their own readings" {
  expect said("맛없다 서울역 십육") == "maseopda seouryeok sibyuk"
}

test "before ㅇ, a final moves on" {
  expect said("한국어 고양이 좋아요 많이 싫어 없어 닭이 있어요")
    == "hangugeo goyangi joayo mani sireo eopseo dalgi isseoyo"
  expect said("같이 해돋이 밭에 꽃잎 핥이 밖에 넋이")
    == "gachi haedoji bate kkochip halchi bakke neoksi"
}

test "a final ㅎ drops before ㄱ, ㄷ, ㅈ and ㅅ, but not before their doubles" {
  expect said("좋다 많고 싫지 좋습니다 좋까") == "jota manko silchi joseumnida jotkka"
}

test "ㄹ and ㄴ meet as ll" {
  expect said("신라 별내 울릉 뚫는") == "silla byeollae ulleung ttulleun"
}

test "k, t and p are nasal before ㄴ, ㄹ and ㅁ" {
  expect said("백마 종로 왕십리 몇리 놓는 감사합니다")
    == "baengma jongno wangsimni myeonni nonneun gamsahamnida"
}

test "where no rule fits, a final and an initial keep their own sounds" {
  expect said("학교 묵호 벚꽃 닭 여덟 라디오 희망 나라")
    == "hakgyo mukho beotkkot dak yeodeol radio huimang nara"
}

test "less common finals are read by the rules, inside a word and at its end" {
  expect said("밖에 넋이 앉아 굳이 훑이다 닳도록 않는 읊다 삶 값 부엌 칡과 삵과")
    == "bakke neoksi anja guji hulchida daltorok anneun eupda sam gap bueok chikgwa sakgwa"
}

// The model follows the rules in NOTES.md. It works on written letters, and not on hangul's tables.
const model_initials =
  "ㄱg ㄲkk ㄴn ㄷd ㄸtt ㄹr ㅁm ㅂb ㅃpp ㅅs ㅆss ㅇ ㅈj ㅉjj ㅊch ㅋk ㅌt ㅍp ㅎh"

const model_vowels = "ㅏa ㅐae ㅑya ㅒyae ㅓeo ㅔe ㅕyeo ㅖye ㅗo ㅘwa ㅙwae ㅚoe ㅛyo ㅜu ㅝwo ㅞwe ㅟwi ㅠyu ㅡeu ㅢui ㅣi"
const model_finals = "-ㄱㄲㄳㄴㄵㄶㄷㄹㄺㄻㄼㄽㄾㄿㅀㅁㅂㅄㅅㅆㅇㅈㅊㅋㅌㅍㅎ"
const model_stays = "ㄱk ㄲk ㄳk ㄺk ㅋk ㄴn ㄵn ㄶn ㄷt ㅅt ㅆt ㅈt ㅊt ㅌt ㅎt ㄹl ㄼl ㄽl ㄾl ㅀl ㅁm ㄻm ㅂp ㅄp ㅍp ㄿp ㅇng -"
const model_pairs = "ㄳㄱㅅ ㄵㄴㅈ ㄺㄹㄱ ㄻㄹㅁ ㄼㄹㅂ ㄽㄹㅅ ㄾㄹㅌ ㄿㄹㅍ ㅄㅂㅅ"

fn look_up(pairs: Str, key: Str) -> Text? {
  pairs.words().filter_map(pair => pair.strip_prefix(key)).first().map(found => "{found}")
}

fn spelled(pairs: Str, key: Str) -> Text { look_up(pairs, key) else panic("{key} isn't listed") }

fn letter_at(pairs: Str, index: Int) -> Text { pairs.words().list()[index][..3] }

// `previous` and `next` are the two whole syllables.
fn model_between(previous: Str, final: Str, initial: Str, vowel: Str, next: Str) -> Text {
  if next is "혀" | "혔" or (initial == "ㅎ" and vowel == "ㅣ") {
    if look_up("ㄱk ㄺlk ㅂp ㄼlp ㄷch ㅈch ㄵnch", final) is some(sound) { return sound }
  }

  if final == "ㄺ" and initial == "ㄱ" and not "닭흙칡삵슭".contains(previous) { return "lg" }

  without_hieut = look_up("ㅎ- ㄶㄴ ㅀㄹ", final)
  if initial == "ㅇ" {
    left: Text = without_hieut else final
    if left == "-" or left == "ㅇ" { return spelled(model_stays, left) }
    (stays, moves): (Text, Text) = if look_up(model_pairs, left) is some(two) {
      (two[..3], two[3..])
    } else {
      ("-", left)
    }

    softened = if vowel == "ㅣ" or next is "여" | "였" { look_up("ㄷj ㅌch", moves) } else { none }
    return spelled(model_stays, stays) + (softened else spelled(model_initials, moves))
  }

  if without_hieut is some(left) and look_up("ㄱk ㄷt ㅈch ㅅs", initial) is some(sound) {
    return spelled(model_stays, left) + sound
  }

  var before = spelled(model_stays, final), after = spelled(model_initials, initial)
  if before + initial is "lㄹ" | "lㄴ" | "nㄹ" { return "ll" }
  if "ㄴㄹㅁ".contains(initial) and before is "k" | "t" | "p" {
    before = spelled("kng tn pm", before)
  }

  if initial == "ㄹ" and final != "-" { after = "n" }
  before + after
}

fn model(syllables: [Syllable]) -> Text {
  var reading = "", previous = "", final = "-"
  for syllable in syllables {
    vowel = letter_at(model_vowels, syllable.vowel_index)
    initial = letter_at(model_initials, syllable.initial_index)
    reading.add(model_between(previous, final, initial, vowel, text_of(syllable)))
    reading.add(spelled(model_vowels, vowel))
    previous = text_of(syllable)
    final = "{model_finals.char_list()[syllable.final_index]}"
  }

  reading + spelled(model_stays, final)
}

test "readings match the model for every final before every initial and vowel" {
  for final_index in 0..28 {
    for initial_index in 0..19 {
      for vowel_index in 0..21 {
        syllable = Syllable { initial_index, vowel_index, final_index }
        expect reading_of([syllable, syllable]) == model([syllable, syllable])
      }
    }
  }
}

// Some rules go by whole syllables, so 혀 isn't like 현, and 닭 isn't like 맑.
test "readings match the model for every final before every syllable that begins with ㅇ or ㅎ" {
  set_time_limit(120s)
  for next in syllables_from('아', '잏') + syllables_from('하', '힣') {
    for previous in syllables_from('가', '갛') {
      expect reading_of([previous, next]) == model([previous, next])
    }
  }
}

test "readings match the model for every syllable before ㄱ, ㄲ and 히" {
  set_time_limit(120s)
  for next in hangul.read_words("고꼬히")[0].syllables {
    for previous in every_syllable() {
      expect reading_of([previous, next]) == model([previous, next])
    }
  }
}

test "readings match the model for any word" (spelling: Spelling) {
  expect reading_of(spelling) == model(spelling)
}
