// The orders in which a book's overs could have been bowled. A book keeps each bowler's overs in
// order, but needn't say how the bowlers took turns.
import ./scorebook { Book, Mark, Over }

// A point in the innings: how many overs each bowler has begun, and who began the latest. Orders
// that reach the same stage can go on in the same ways.
data Stage { begun: List<Size>, bowler: Size? }

pub type StageId = Size

// The stage before the first ball.
pub const start: StageId = 0

// There are too many stages to list, so each is added when it's first reached.
pub type Rota {
  deadlines: List<List<Int>>,       // for each over of each bowler
  stages: Map<Stage, List<Turn>?>,  // with the turns that can follow, once they're known
}

// An over that can be bowled next. `over` is its place among that bowler's.
pub data Turn { bowler: Size, over: Size, stage: StageId }

pub fn Turn.marks(self, book: Book) -> [Mark] { book.bowlers[@bowler].overs[@over].marks }

// The latest that each of one bowler's overs can come in an innings of `over_count`, given that
// nobody bowls two in a row and that a numbered over can't move.
pub fn deadlines(overs: [Over], over_count: Int) -> List<Int> {
  var latest = List.filled(overs.size, 0), limit = over_count
  for at, over in reverse overs {
    latest[at] = if over.number is some(number) { min(limit, number) } else { limit }
    limit = latest[at] - 2
  }

  latest
}

pub fn Rota.new(book: Book) -> Rota {
  first = Stage { begun: List.filled(book.bowlers.size, 0), bowler: none }
  Rota {
    deadlines: book.bowlers.map(bowler => deadlines(bowler.overs, book.over_count())),
    stages: Map.of_pairs([(first, none)]),
  }
}

pub fn Rota.turns_after(edit self, book: Book, id: StageId) -> List<Turn> {
  if @stages.value_at(id) is some(known) { return known }

  stage = copy @stages.key_at(id)
  var turns = List<Turn>()
  for bowler in 0..book.bowlers.size {
    if not may_bowl_next(book, stage, bowler) { continue }
    var next = Stage { begun: stage.begun, bowler }
    next.begun[bowler] += 1
    if @misses_deadline(next) { continue }
    turns.push(Turn {
      bowler,
      over: stage.begun[bowler],
      stage: @stages.position_or_insert(next, none),
    })
  }

  @stages.value_at(id) = turns
  turns
}

fn may_bowl_next(book: Book, stage: Stage, bowler: Size) -> Bool {
  over = book.bowlers[bowler].overs.get(stage.begun[bowler]) else return false
  number = stage.overs_begun() + 1
  if stage.bowler == bowler { return false }
  if over.number is some(written) and written != number { return false }
  if not over.is_complete() and number != book.over_count() { return false }

  // Bowlers are listed in the order that they came on.
  for earlier in 0..bowler {
    if stage.begun[earlier] == 0 and not book.bowlers[earlier].overs.is_empty() { return false }
  }

  true
}

fn Stage.overs_begun(self) -> Int { @begun.sum(overs => Int(overs)) }

// This only saves time: an order that has left an over too late would fail further on.
fn Rota.misses_deadline(self, stage: Stage) -> Bool {
  for bowler, latest in @deadlines {
    if latest.get(stage.begun[bowler]) is some(deadline) and deadline <= stage.overs_begun() {
      return true
    }
  }

  false
}
