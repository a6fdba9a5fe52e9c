// Sets of tallies, which let the search follow many ways of placing the hidden extras at once.
import bitset { BitSet }

// How many hidden extras of each kind have been placed, as one number. A Ledger gives its meaning.
pub type Tally = Size
pub type Tallies = BitSet

pub fn only(tallies: Tallies, keep: fn(Tally) -> Bool) -> Tallies {
  var kept = copy tallies
  for tally in tallies.iter() {
    if not keep(tally) { kept.remove(tally) }
  }

  kept
}

pub fn common(tallies: Tallies, others: Tallies) -> Tallies {
  var both = copy tallies
  both.retain_all(others)
  both
}

// Adds `rise` to every tally, 64 at a time.
pub fn raised(tallies: Tallies, rise: Size) -> Tallies {
  words = tallies.key()
  (whole, part) = (rise / 64, rise % 64)
  var moved = List.filled(words.size + whole + 1, u64(0))
  for at, word in words {
    moved[at + whole] |= word <<% part
    if part > 0 { moved[at + whole + 1] = word >> (64 - part) }
  }

  Tallies.of_words(moved)
}

// The tallies that `rise` would raise to one of these.
pub fn lowered(tallies: Tallies, rise: Size) -> Tallies {
  words = tallies.key()
  (whole, part) = (rise / 64, rise % 64)
  var moved = List.filled(max(words.size - whole, 0), u64(0))
  for at, edit word in moved {
    word = words[at + whole] >> part
    if part > 0 and words.get(at + whole + 1) is some(above) { word |= above <<% (64 - part) }
  }

  Tallies.of_words(moved)
}
