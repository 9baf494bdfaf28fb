// What both searches look for. A remnant of a passphrase is the whole of it or a fragment, which is
// what an echo leaves if it's cut short. A view is a text as it's been prepared for a search.

// This many bytes in a row make a fragment. With fewer, ordinary words would too.
pub const fragment_size = 8

// Returns whether a text has more remnants than the pieces that it's made of, in which case one
// runs across them.
pub fn is_found_across(text: Str, pieces: [Str], count: fn(Str) -> Int) -> Bool {
  found = count(text)
  found > 0 and found > pieces.sum(piece => count(piece))
}
