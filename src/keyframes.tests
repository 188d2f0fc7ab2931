test "a value that's held keeps a key at each end of the hold" {
  keys = Keys.of([1, 1, 1, 2, 3, 3, 3, 3]).keys
  expect keys.map(key => (key.tick, key.value)) == [(0, 1), (2, 1), (3, 2), (4, 3), (7, 3)]
}

test "no tick's value is lost" (values: List<Bool>) {
  keys = Keys.of(values).keys
  for tick, value in values {
    expect keys.last_where(key => key.tick <= tick)?.value == value
    expect keys.first_where(key => key.tick >= tick)?.value == value
  }
}

test "a move is written over the whole loop, and repeats" {
  moves = Keys.of([0, 0, 0, 5, 0]).map(x => "{x} 0")
  expect transformed(:translate, moves, "").text()
    == `<g transform='translate(0 0)'>`
      + `<animateTransform attributeName='transform' type='translate' dur='0.4s' repeatCount='indefinite'`
      + ` keyTimes='0;0.5;0.75;1' values='0 0;0 0;5 0;0 0'/></g>`
}

test "what never changes isn't animated" {
  expect reshape(Keys.of([7, 7, 7]).map(x => "M{x} 0")).text() == ""
}
