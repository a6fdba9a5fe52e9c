// Turns a book into an innings. The search only proposes one: it's played out again by the laws,
// and accepted only if it reproduces the book.
import ./audit { Mismatch }
import ./cricket { Delivery, Innings }
import ./doubt { Choice, Doubts }
import ./moments { Asked }
import ./scorebook { Book }
import ./search { Found }
import ./verify { reproduces }

pub data DoesNotAddUp { mismatches: List<Mismatch> }

// `choices` has the doubtful fields of each delivery, and `doubts` those of each moment that was
// asked for.
pub type Reconstruction {
  pub readonly innings: Innings,
  pub readonly choices: List<Choice>,
  pub readonly doubts: Map<moments.Index, Doubts>,
}
  // The doubts were worked out on the very deliveries that the innings has.
  claim @choices.size == @innings.deliveries.size
  claim every at, choice in @choices { choice.delivery == @innings.deliveries[at] }

pub fn from_book(book: Book, on_long_search: fn(), asked: Asked? = none) -> Reconstruction {
  claim if succeeds { reproduces(book, result.innings) }
  claim if succeeds { verify.adds_up(book, result.innings.deliveries) }

  mismatches = audit.mismatches(book)
  if not mismatches.is_empty() { fail DoesNotAddUp { mismatches } }

  replay(book, search.find(book, on_long_search, asked))
    else panic("the search's sequence doesn't fit the book")
}

// None if the laws or the book disagree with anything that the search proposed.
fn replay(book: Book, take proposal: Found) -> Reconstruction? {
  claim if result is some(found) { reproduces(book, found.innings) }

  Found { choices, doubts } = take proposal
  var innings = Innings.new()
  for choice in choices {
    Delivery { before, play } = choice.delivery
    if before != innings.now or not innings.may_bowl(play.bowler) { return none }
    innings.bowl(play)
  }

  if not reproduces(book, innings) { return none }
  Reconstruction { innings, choices, doubts }
}
