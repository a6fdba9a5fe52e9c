// Interleaves the bowlers' overs with the batters' scores, a delivery at a time, and backtracks
// from each dead end. Every sequence has the same length, which is the number of marks in the book.
import ./cricket { Delivery, Play, Situation }
import ./doubt { Choice, Field }
import ./progress { Progress, Summary }
import ./rota { Rota, StageId, Turn }
import ./scorebook { Book }

// This many positions take a few seconds, and a few hundred megabytes.
const long_search = 5_000_000

// The furthest that any attempt got.
pub data NoFit { deliveries: Int, situation: Situation }

// A point between two deliveries. `turn` is the latest delivery's over, and `bowled` counts the
// marks of that over that have been used. What can follow doesn't depend on how it was reached.
data Position {
  progress: Progress,
  turn: Turn? = none,
  bowled: Size = 0,
  other_end: Size? = none,  // who bowled the over before, which only affects what's tried first
}

// A hard book has millions of positions, so they're remembered in this smaller form. It's only
// unique among those with the same number of deliveries behind them.
data Key { stage: u32, summary: Summary }

fn Position.stage(self) -> StageId { @turn?.stage else rota.start }

fn Position.key(self) -> Key {
  // Positions that shared a key would share an answer, and a fitting sequence could be missed.
  claim result.stage == @stage() and result.summary == @progress.summary()

  Key { stage: u32(@stage()), summary: @progress.summary() }
}

data Step { play: Play, to: Position }

// A position on the current attempt. The last of `untried` is the step that's being followed, and
// `fits` says that some way on from here has been found to complete the innings.
data Frame { position: Position, untried: List<Step>, fits: Bool }

// Returns the first sequence that fits. The search goes on through all the others to see where they
// differ from it, but explores each position only once. The book has to have passed the audit.
// `on_long_search` is called once, if that turns out to be a lot of work.
pub fn find(book: Book, on_long_search: fn()) -> List<Choice> {
  length = book.marks().size
  start = Position { progress: Progress.new(book) }
  var order = Rota.new(book), positions = 0
  var explored = List.filled(length + 1, Map<Key, Bool>())  // at each depth, whether it fits
  var choices = List<Choice?>.filled(length, none)
  var furthest = NoFit { deliveries: 0, situation: Situation {} }

  // This is a loop and not a recursion, so that the stack doesn't limit the length of an innings.
  var path: List<Frame> = [new_frame(book, edit order, start, is_end: length == 0)]
  while edit path.last() is some(frame) {
    depth = path.size - 1
    situation = frame.position.progress.situation
    if depth > furthest.deliveries { furthest = NoFit { deliveries: depth, situation } }

    step = frame.untried.last() else {
      explored[depth][frame.position.key()] = frame.fits
      _ = path.pop()
      positions += 1
      if positions == long_search { on_long_search() }
      continue
    }

    fits = explored[depth + 1].get(step.to.key()) else {
      path.push(new_frame(book, edit order, step.to, is_end: depth + 1 == length))
      continue
    }

    if fits {
      frame.fits = true
      note(edit choices[depth], Delivery { before: situation, play: step.play })
    }

    _ = frame.untried.pop()
  }

  if not explored[0][start.key()] { fail furthest }
  choices.map(choice => choice else panic("a fitting sequence has every delivery"))
}

// The search backs out of the first fitting sequence before it tries anything else at the same
// depth, so the deliveries that are noted first all belong to that one sequence.
fn note(edit choice: Choice?, delivery: Delivery) {
  // The first delivery to be noted is kept, and each later one marks just where it differs.
  claim choice?.delivery == ((old choice)?.delivery else delivery)
  claim if choice is some(kept) {
    every field: Field {
      kept.inferred.has(field)
        == (old choice is some(first)
          and (first.inferred.has(field) or doubt.differs(field, first.delivery, delivery)))
    }
  }

  if edit choice is some(first) { first.add_rival(delivery) } else { choice = Choice.new(delivery) }
}

fn new_frame(book: Book, edit order: Rota, position: Position, is_end: Bool) -> Frame {
  Frame {
    position,
    untried: steps_from(book, edit order, position),
    fits: is_end and position.progress.is_complete(book),
  }
}

// The first to be tried comes last.
fn steps_from(book: Book, edit order: Rota, from: Position) -> List<Step> {
  var steps = List<Step>()
  if from.turn is some(turn) and from.bowled < turn.marks(book).size {
    add_steps(edit steps, book, from, turn)
  } else {
    // Bowlers work in spells, so the likeliest is whoever bowled last from this end.
    var turns = order.turns_after(book, from.stage())
    turns.sort_by(turn => from.other_end != turn.bowler)
    for turn in turns {
      opening = Position { progress: from.progress, turn, other_end: from.turn?.bowler }
      add_steps(edit steps, book, opening, turn)
    }
  }

  steps.reverse()
  steps
}

fn add_steps(edit steps: List<Step>, book: Book, from: Position, turn: Turn) {
  mark = turn.marks(book)[from.bowled]
  from.progress.each_reading(book, turn.bowler, mark, play => {
    to = Position { ..from, progress: from.progress.after(mark, play), bowled: from.bowled + 1 }
    steps.push(Step { play, to })
  })
}
