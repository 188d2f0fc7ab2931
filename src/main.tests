import server/scenarios { CommandResult, read_file, run_command }
import ./player { Player }
import ./samples { Spellings, words_of }
import ./watcher { is_wood, watch }

fn with_tool(steps: fn()) { scenarios.run(main, autostart: false, steps) }

// Words and files

test "the picture is printed, or saved" with scenarios {
  with_tool(() => {
    printed = run_command("곰 문")
    expect printed.exit_code == 0 and printed.stderr == ""
    expect printed.stdout.starts_with("<svg ") and printed.stdout.ends_with("</svg>\n")
    expect run_command("곰 문 -o bear.svg") == CommandResult {}
    expect read_file("bear.svg") == printed.stdout
  })
}

test "what isn't a Korean word is refused, and nothing is written" with scenarios {
  with_tool(() => {
    expect run_command("곰 문! -o bear.svg") == CommandResult {
      exit_code: 2,
      stderr: "remodel: can't build \"문!\": \"!\" isn't a whole Hangul syllable, like 곰\n",
    }

    expect read_file("bear.svg") is none
    expect run_command("' '")
      == CommandResult { exit_code: 2, stderr: "remodel: the words are blank\n" }
  })
}

test "a lone letter is refused" with scenarios {
  with_tool(() => {
    result = run_command("곰 ㅏ")
    expect result.exit_code == 2 and result.stdout == "" and result.stderr.contains("syllable")
  })
}

test "a file that can't be saved is reported" with scenarios {
  with_tool(() => {
    result = run_command("곰 -o nowhere/bear.svg")
    expect result.exit_code == 1 and result.stderr.contains("no such file or folder")
  })
}

test "with no words it uses its own, and quoted words are split at spaces" with scenarios {
  with_tool(() => {
    expect run_command("").stdout
      .contains("<title>곰 → 문 → 날 → 달 → 바다 → 부두 → 마당 → 공원</title>")
    expect run_command("'나 다'") == run_command("나 다")
  })
}

// Readings, meanings and --list

fn check_list(arguments: Str, lines: [Str]) {
  with_tool(() => {
    expected = lines.join("\n") + "\n"
    expect run_command("--list {arguments}") == CommandResult { stdout: expected }
    expect run_command("--list --cards {arguments} -o words.txt") == CommandResult {}
    expect read_file("words.txt") == expected
  })
}

test "the default words are listed with their meanings" with scenarios {
  check_list("", [
    "곰\tgom\tbear", "문\tmun\tdoor", "날\tnal\tday", "달\tdal\tmoon", "바다\tbada\tsea",
    "부두\tbudu\twharf", "마당\tmadang\tcourtyard", "공원\tgongwon\tpark",
  ])
}

test "a list has what each word was given, and works out the other readings" with scenarios {
  check_list(
    "'곰 문= front door ' 꽃잎/kkonnip=petal '한강/Han-gang 날=day/blade' 눈=eye 눈=snow"
      + " '곰=Bär & <熊>' '정=a bond that grows slowly'",
    [
      "곰\tgom",
      "문\tmun\tfront door",
      "꽃잎\tkkonnip\tpetal",
      "한강\tHan-gang",
      "날\tnal\tday/blade",
      "눈\tnun\teye",
      "눈\tnun\tsnow",
      "곰\tgom\tBär & <熊>",
      "정\tjeong\ta bond that grows slowly",
    ],
  )
}

test "a list is saved with a line for each word" with scenarios {
  with_tool(() => {
    expect run_command("--list 곰=bear -o words.txt") == CommandResult {}
    expect read_file("words.txt") == "곰\tgom\tbear\n"
  })
}

test "a reading that's given wins over the rules" with scenarios {
  check_list("'닫히다=be closed' '서울역/seoullyeok=Seoul Station' 잡혀/japhyeo", [
    "닫히다\tdachida\tbe closed",
    "서울역\tseoullyeok\tSeoul Station",
    "잡혀\tjaphyeo",
  ])
}

test "a bad meaning or reading is refused by name, and nothing is written" with scenarios {
  (arguments, message) = each(
    ("'정=a bond that grows, slowly'", `the meaning "a bond that grows, slowly" needs 1 to 24`),
    ("--list '곰=bear 문=door'", `the meaning "bear 문=door" needs 1 to 24`),
    ("--cards 곰 꽃잎/=petal", `the reading "" needs 1 to 40`),
    ("곰 =bear", `the meaning "bear" has to follow a word`),
    ("곰 /gom", `the reading "gom" has to follow a word`),
  )

  with_tool(() => {
    result = run_command("{arguments} -o cards.svg")
    expect result.exit_code == 2 and result.stdout == "" and read_file("cards.svg") is none
    expect result.stderr.starts_with("remodel: {message}")
  })
}

// Cards

fn cards_from(arguments: Str) -> List<Text> {
  expect run_command("{arguments} -o cards.svg") == CommandResult {}
  svg = read_file("cards.svg") else panic("nothing was saved")
  Player(svg).cards().map(card => card.lines.map(line => line.text).join(": "))
}

test "there are cards with --cards, a meaning or a reading, and not otherwise" with scenarios {
  with_tool(() => {
    expect cards_from("--cards 곰 문") == ["gom", "mun"]
    expect cards_from("곰 문/moon") == ["gom", "moon"]
    expect cards_from("눈=eye 눈=snow '비=rain & <mist>'")
      == ["nun: eye", "nun: snow", "bi: rain & <mist>"]
    expect cards_from("--cards").join(", ")
      == "gom: bear, mun: door, nal: day, dal: moon, bada: sea, budu: wharf, madang: courtyard, gongwon: park"
    expect cards_from("곰 문").is_empty() and cards_from("").is_empty()
  })
}

test "a meaning that looks like a link still shows as typed" with scenarios {
  with_tool(() => {
    expect cards_from(`'곰=url(#soft)' '문="url(#brass)" #thing-0'`)
      == ["gom: url(#soft)", `mun: "url(#brass)" #thing-0`]
  })
}

// All that's in the file after the title, apart from the cards, the size of the table and the
// prefix of the ids.
fn model_in(svg: Str) -> List<Text> {
  prefix = svg.cut_text("<filter id=\"").1?.cut_text("soft").0 else panic("there's no filter")
  bare = svg.replace(prefix, "")
  model = bare.cut_text("<g id=\"cards\"").0.trim_suffix("</svg>\n")
  model.split('\n')
    .list()[1..]
    .filter(line => not line.contains("url(#boards)"))
    .map(line => "{line}")
}

test "cards change nothing about the timber or the people" (spellings: Spellings) with scenarios {
  set_time_limit(120s)
  words = words_of(spellings).map(word => word.text)
  with_tool(() => {
    (plain, carded) = (run_command(words.join(" ")), run_command(words.join("/a=b ") + " --cards"))
    expect carded != plain and model_in(carded.stdout) == model_in(plain.stdout)
  })
}

// The rest

test "a bad rest is refused by name, even for a list, and nothing is written" with scenarios {
  rest = each(
    "0.9",
    "60.1",
    "7.25",
    "3.00",
    "1.05",
    "3.",
    ".5",
    "3..",
    "3.5.",
    "3,5",
    "3.x",
    "",
    " 3",
    "3 ",
    "+3",
    "-3",
    "3s",
    "1e1",
    "1_0",
    "0x10",
    "nan",
    "inf",
    "３",
    "3.٥",
    "곰",
    "922337203685477580.9",
    "1844674407370955165",
    "99999999999999999999",
  )

  with_tool(() => {
    result = run_command("{each("", "--list")} --rest '{rest}' 곰 문 {each("", "-o bear.svg")}")
    expect result.exit_code == 2 and result.stdout == "" and read_file("bear.svg") is none
    expect result.stderr.starts_with("remodel: the rest \"{rest}\" needs to be 1 to 60 seconds")
  })
}

test "the rest sets how long the loop is, and one word is still a still" with scenarios {
  (arguments, tenths) = each(
    ("--rest 2 곰 문", 176),
    ("날 달 --rest 12.5", 338),
    ("--cards --rest 10", 1484),
    ("--rest 60 눈=eye 눈=snow", 1200),
    ("--rest 1 곰=bear", 0),
    ("--rest 60 곰", 0),
  )

  with_tool(() => {
    expect run_command("{arguments} -o loop.svg") == CommandResult {}
    expect Player(read_file("loop.svg") else panic("nothing was saved")).duration == tenths
  })
}

test "leaving out the rest makes the same file as 5.6 seconds" (
  spellings: Spellings,
  has_cards: Bool,
) with scenarios {
  set_time_limit(120s)
  words = words_of(spellings).map(word => word.text).join(" ")
  command = if has_cards { "--cards {words}" } else { words }
  with_tool(() => {
    expect run_command(command) == run_command("--rest 5.6 {command}")
  })
}

test "of several rests the last counts, but each has to be good" with scenarios {
  with_tool(() => {
    expect run_command("--rest 3 --rest 2 곰 문") == run_command("--rest 2 곰 문")
    expect run_command("--rest 0 --rest 2 곰 문") == run_command("--rest 0 곰 문")
    result = run_command("--rest 3. --rest 2 곰 문")
    expect result.exit_code == 2 and result.stdout == "" and result.stderr.contains("rest")
  })
}

test "a good rest doesn't change a list" with scenarios {
  check_list("--rest 1 곰=bear 문", ["곰\tgom\tbear", "문\tmun"])
}

test "a list takes a rest with leading zeros, a full-width space and the longest reading"
    with scenarios {
  longest = "Zz".repeat(20)
  check_list("--rest 007.5 --rest 2 '바다\u{3000}곰 문/{longest}'", [
    "바다\tbada",
    "곰\tgom",
    "문\t{longest}",
  ])
}

test "the help shows --rest, which needs a value" with scenarios {
  with_tool(() => {
    expect run_command("--help").stdout.contains("--rest SECONDS")
    result = run_command("곰 문 --rest")
    expect result.exit_code == 2 and result.stdout == "" and result.stderr.contains("rest")
  })
}

test "the help says that one rest goes for all the words" with scenarios {
  with_tool(() => {
    result = run_command(each("--help", "-h", "곰 --rest 2 --help"))
    expect result.exit_code == 0 and result.stderr == ""
    expect result.stdout.starts_with("usage: remodel [options] [WORD...]\n")
    expect result.stdout.lines().any(line => {
      line.starts_with("  --rest SECONDS") and line.contains("one rest for all the words")
    })

    expect not result.stdout.contains("repeated")
    expect run_command("--rest 2 곰 --rest 10 문") == run_command("--rest 10 곰 문")
  })
}

// What the picture shows

// The loop comes back to the first word, and a repeated word only rests longer.
fn check_spells(arguments: Str, words: [Text]) {
  var expected = words + [words[0]]
  expected.dedup()
  plot_count = words.map(word => word.char_count()).max() else panic("there are no words")
  with_tool(() => {
    expect watch(run_command(arguments).stdout, plot_count) == expected
  })
}

test "the SVG spells the words in the order that they were given" (spellings: Spellings)
    with scenarios {
  set_time_limit(120s)
  words = words_of(spellings).map(word => word.text)
  check_spells(words.join(" "), words)
}

test "the SVG spells slanting legs, rings, repeats and words of different lengths" with scenarios {
  text = each("교 규 틀", "꽃 쌀 좋 읊", "곰", "날 날 달", "이 대한민국 학교")
  check_spells(text, text.words().map(word => "{word}"))
}

test "with no words, the SVG spells its own" with scenarios {
  check_spells("", ["곰", "문", "날", "달", "바다", "부두", "마당", "공원"])
}

test "in the SVG, someone moves aside for the roof of ㄷ while two others stand by" with scenarios {
  with_tool(() => {
    player = Player(run_command("나 다").stdout)
    [before, after] = [0, player.duration / 2].map(tick => {
      player.things(tick).filter(thing => not is_wood(thing))
    }) else panic("there are two ticks")

    expect before.size == 3 and after.count(person => before.has(person)) == 2
  })
}

// Pictures that share a web page

test "a picture's timber moves as it does alone when another is pasted before it" with scenarios {
  (first, second) = each(
    ("곰=bear 문=door", "나=I 다=all"),
    ("--rest 2 곰 문", "--rest 10 곰 문"),
    ("나 다", "나 다"),
  )

  with_tool(() => {
    svg = run_command(second).stdout
    (alone, pasted) = (Player(svg), Player(svg, earlier: [run_command(first).stdout]))
    for tick in 0..alone.duration { expect pasted.things(tick) == alone.things(tick) }
  })
}

// A picture links only to its own parts, has nothing that acts on a whole page, and shares no id
// with a different picture. So on a page, a link can only find its own part or an exact copy.
fn check_can_share_a_page(commands: [Text]) {
  with_tool(() => {
    var ids_on_page = Set<Text>()
    for svg in Set.of(commands.map(command => run_command(command).stdout)) {
      (ids, links) = Player(svg).ids_and_links()
      expect not links.is_empty() and links.all(link => ids.has(link))
      expect not svg.contains("<style") and not svg.contains("<script")
      for id in ids {
        expect not ids_on_page.has(id)
        ids_on_page.add(id)
      }
    }
  })
}

test "any pictures can share a page, even if they differ in just one way" (
  spellings: Spellings,
  rest_ticks: RestTicks,
) with scenarios {
  set_time_limit(120s)
  texts = words_of(spellings).map(word => word.text)
  words = texts.join(" ")
  check_can_share_a_page([
    words,
    texts.reversed().join(" "),
    "{words} --rest {rest_ticks / 10}.{rest_ticks % 10}",
    "{words} --cards",
    "{words}=a",
    "{words}=b",
    "{words}/b",
  ])
}

test "still pictures, ponds and the default words can share a page" with scenarios {
  check_can_share_a_page(["곰", "문", "곰 곰", "응 형 마", "", "--cards"])
}
