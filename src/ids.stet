// Gives a picture's ids their prefix. On a web page, a link finds the first element with its id, in
// whichever picture that is. So each id begins with a hash of the whole picture, and only an exact
// copy has the same ones.
import xxh

// Write this at the start of every id, and wherever one is linked to, in any form of link:
//
//     <pattern id="{ids.prefix}boards">    <rect fill="url(#{ids.prefix}boards)"/>
//
// It stands in for the hash, which isn't known until the picture is finished. Nobody can type it
// into a picture, since it's too long for a meaning, and no word or reading has a dot.
pub const prefix: Literal = "hash.of.the.whole.picture.goes.here-"

// Puts the hash wherever `prefix` was written, and changes nothing else.
pub fn fill_in(svg: Str) -> Text {
  hash = xxh.xxh64(svg.replace(prefix, ""))
  svg.replace(prefix, "p{hash.hex(16)}-")
}
