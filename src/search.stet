// Interleaves the bowlers' overs with the batters' scores, a delivery at a time, and backtracks
// from each dead end. Every sequence has the same length, which is the number of marks in the book.
import ./cricket { Play, Situation }
import ./progress { Progress }
import ./rota { Rota, Turn }
import ./scorebook { Book }

// The furthest that any attempt got.
pub data NoFit { deliveries: Int, situation: Situation }

// A point between two deliveries. `turn` is the latest delivery's over, and `bowled` counts the
// marks of that over that have been used. What can follow doesn't depend on how it was reached.
data Position { progress: Progress, turn: Turn? = none, bowled: Size = 0 }

data Step { play: Play, to: Position }

// A position on the current attempt. The last of `untried` is the step that's being followed.
data Frame { position: Position, untried: List<Step> }

// The book has to have passed the audit.
pub fn find(book: Book) -> List<Play> {
  length = book.marks().size
  start = Position { progress: Progress.new(book) }
  var order = Rota.new(book), dead_ends = Set<Position>()
  var furthest = NoFit { deliveries: 0, situation: Situation {} }

  // This is a loop and not a recursion, so that the stack doesn't limit the length of an innings.
  var path: List<Frame> = [Frame { position: start, untried: steps_from(book, edit order, start) }]
  loop {
    depth = path.size - 1
    position = path[depth].position
    if depth > furthest.deliveries {
      furthest = NoFit { deliveries: depth, situation: position.progress.situation }
    }

    if depth == length and position.progress.is_complete(book) {
      return path[..depth].map(frame => frame.untried[frame.untried.size - 1].play)
    }

    if path[depth].untried.last()?.to is some(next) {
      if dead_ends.has(next) {
        _ = path[depth].untried.pop()
      } else {
        path.push(Frame { position: next, untried: steps_from(book, edit order, next) })
      }
    } else {
      if depth == 0 { fail furthest }
      dead_ends.add(position)
      _ = path.pop()
    }
  }
}

// The first to be tried comes last.
fn steps_from(book: Book, edit order: Rota, from: Position) -> List<Step> {
  var steps = List<Step>()
  if from.turn is some(turn) and from.bowled < turn.marks(book).size {
    add_steps(edit steps, book, from.progress, turn, from.bowled)
  } else {
    for turn in order.turns_after(book, from.turn?.stage else rota.start) {
      add_steps(edit steps, book, from.progress, turn, 0)
    }
  }

  steps.reverse()
  steps
}

fn add_steps(edit steps: List<Step>, book: Book, from: Progress, turn: Turn, at: Size) {
  mark = turn.marks(book)[at]
  from.each_reading(book, turn.bowler, mark, play => {
    steps.push(Step {
      play,
      to: Position { progress: from.after(mark, play), turn, bowled: at + 1 },
    })
  })
}
