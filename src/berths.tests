import ./links { Link }
import ./samples { built_from }

test "a link that's proposed twice, or between unlike pieces, or for no slot, is left out" {
  [from, to] = for_words(built_from("나 다")) else panic("there are two words")
  stray = each(
    Link { from: 0, to: 0 },
    Link { from: 4, to: 0 },
    Link { from: 1, to: 4 },
    Link { from: 7, to: 3 },
    Link { from: -1, to: 99 },
  )
  kept = Assembly { links: [Link { from: 0, to: 0 }], turn: 0.0, worth: 1.0 }
  exits = exits_between(from, to, [kept, Assembly { ..kept, links: [stray] }])
  expect exits == exits_between(from, to, [kept])
  expect exits[0] == Exit { to: 0, assembly: 0 }
}
