test "every rest from 1 to 60 seconds is read exactly, and none outside that" {
  for tenths in 0..=1000 {
    expected: Int? = if 10 <= tenths <= 600 { tenths } else { none }
    expect read_rest("{tenths / 10}.{tenths % 10}") == expected
    expect read_rest("{"0".repeat(30)}{tenths / 10}.{tenths % 10}") == expected
    if tenths % 10 == 0 { expect read_rest("{tenths / 10}") == expected }
  }
}
