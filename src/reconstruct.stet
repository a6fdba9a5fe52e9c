// Turns a book into an innings. The search only proposes one: it's played out again by the laws,
// and accepted only if it reproduces the book.
import ./audit { Mismatch }
import ./cricket { Innings }
import ./doubt { Field }
import ./scorebook { Book }
import ./search
import ./verify { reproduces }

pub data DoesNotAddUp { mismatches: List<Mismatch> }

// `inferred` has the doubtful fields of each delivery.
pub data Reconstruction { innings: Innings, inferred: List<List<Field>> }

pub fn from_book(book: Book, on_long_search: fn()) -> Reconstruction {
  claim if succeeds { reproduces(book, result.innings) }

  mismatches = audit.mismatches(book)
  if not mismatches.is_empty() { fail DoesNotAddUp { mismatches } }

  choices = search.find(book, on_long_search)
  var innings = Innings.new()
  for choice in choices { innings.bowl(choice.delivery.play) }
  if not reproduces(book, innings) { panic("the search's sequence doesn't fit the book") }

  Reconstruction { innings, inferred: choices.map(choice => choice.inferred) }
}
