import ./entries
import ./hangul

test "the hash goes just where the prefix was written, whatever the form of the link" {
  filled = fill_in("<g id='{prefix}a' style='fill: url(#{prefix}a)' mask='url(#a)'/>")
  hash = xxh.xxh64("<g id='a' style='fill: url(#a)' mask='url(#a)'/>").hex(16)
  expect filled == "<g id='p{hash}-a' style='fill: url(#p{hash}-a)' mask='url(#a)'/>"
}

test "no word, reading or meaning can hold the stand-in for the hash" {
  expect entries.read_argument("{prefix}") fails hangul.NotASyllable { .. }
  expect entries.read_argument("곰/{prefix}") fails entries.BadEntry.bad_reading(_)
  expect entries.read_argument("곰={prefix}") fails entries.BadEntry.bad_meaning(_)
}
