// Interleaves the bowlers' overs with the batters' scores. It goes forward an over at a time to
// find every position that can be reached, and backtracks from the end to strike out those that
// lead nowhere. Every sequence has the same length, which is the number of marks in the book.
part survey

import ./cricket { Delivery, Play, Situation }
import ./doubt { Choice, Doubts, Field }
import ./hidden_extras { Ledger }
import ./moments { Asked }
import ./progress { Progress }
import ./rota { Rota, StageId, Turn }
import ./scorebook { Batter, Book, Figures, Mark, Over }
import ./tally_sets { Tallies, Tally }
import ./variation { Seen, Variation }

// This many positions take a few seconds.
const long_search = 5_000_000

// The start of a sequence: how many deliveries it has, and what they come to.
pub data Attempt { deliveries: Int, situation: Situation }

// `balls_faced` says that the book fits once those are left out.
pub type Blame = book | balls_faced

// `best` is the attempt that got furthest.
pub data NoFit { blame: Blame, best: Attempt }

// The chosen sequence, and the doubts at each moment that was asked for and has a delivery after
// it.
pub data Found { choices: List<Choice>, doubts: Map<moments.Index, Doubts> }

// Where the sequences that have used the same marks can be, each with the tallies that it can have.
// What can follow doesn't depend on how they got there.
type Positions = Map<Progress, Tallies>

// The start of an over, after `behind` deliveries. Only the rota's first stage has no `turn`.
data Opening { turn: Turn?, behind: Size, positions: Positions = Map() }

// A play on one ball of an over, counting from 0, by which the innings can be completed.
data Step { ball: Size, from: Progress, tallies: Tallies, play: Play }

type Search {
  book: read Book,
  ledger: Ledger,
  length: Size,
  order: Rota,
  openings: Map<StageId, Opening>,         // each comes after all those that lead to it
  outline: Map<StageId, Opening>? = none,  // those that fit if the balls faced are left out
  work: Int = 0,                           // how many positions have been reached
  best: Attempt = Attempt { deliveries: 0, situation: Situation {} },
}

// Returns the likeliest sequence that fits, marked wherever another differs from it. The book has
// to have passed the audit. `on_long_search` is called once, if that turns out to be a lot of work.
pub fn find(book: Book, on_long_search: fn(), asked: Asked? = none) -> Found {
  var search = Search.new(book)
  noted = if book.batters.any(batter => batter.balls is not none) {
    search.draw_outline(on_long_search)
    search.run(:balls_faced, on_long_search)
  } else {
    search.run(:book, on_long_search)
  }

  var choices = noted.map(choice => choice else panic("a fitting sequence has every delivery"))
  for at, delivery in search.likeliest() { choices[at].prefer(delivery) }
  Found {
    choices,
    doubts: if asked is some(which) { search.compare_moments(which) } else { Map() },
  }
}

fn Search.new(book: Book) -> Search {
  first = Opening { turn: none, behind: 0, positions: just(Progress.new(book), 0) }
  Search {
    book,
    ledger: Ledger.new(book),
    length: book.marks().size,
    order: Rota.new(book),
    openings: Map.of_pairs([(rota.start, first)]),
  }
}

// Leaves each opening just the positions that fit, and compares the deliveries that lead on from
// them. If there are none, it fails with `blame`.
fn Search.run(edit self, blame: Blame, on_long_search: fn()) -> List<Choice?> {
  @go_forward(on_long_search)
  noted = @backtrack()
  if @openings[rota.start].positions.is_empty() { fail NoFit { blame, best: @best } }
  noted
}

// Counting balls splits each position into many, and most positions lead nowhere. So the search is
// run without them first, and then only counts along the ways that are left.
fn Search.draw_outline(edit self, on_long_search: fn()) {
  book = Book { ..@book, batters: @book.batters.map(batter => Batter { ..batter, balls: none }) }
  var first = Search.new(book)
  _ = first.run(:book, on_long_search)
  (@order, @outline, @work) = (first.order, first.openings, first.work)
}

fn just(progress: Progress, tally: Tally) -> Positions {
  Map.of_pairs([(progress, Tallies.of([tally]))])
}

fn add(edit positions: Positions, progress: Progress, tallies: Tallies) {
  if not tallies.is_empty() {
    positions.get_or_insert(progress, Tallies.new()).add_all(tallies)
  }
}

// Adds those of `more` that are in `outline`, once their balls faced are left out.
fn add_within(edit positions: Positions, more: Positions, outline: Positions) {
  for progress, tallies in more {
    fitting = outline.get(progress.without_balls()) else continue
    add(edit positions, progress, tally_sets.common(tallies, fitting))
  }
}

fn has(positions: Positions, progress: Progress, tally: Tally) -> Bool {
  positions.get(progress) is some(tallies) and tallies.has(tally)
}

// Gives each opening the positions that can be reached there.
fn Search.go_forward(edit self, on_long_search: fn()) {
  var at = 0
  while at < @openings.size {  // Each opening may add more.
    behind = @openings.value_at(at).behind
    reached = @play_over(@openings.value_at(at))
    for bowled, positions in reached {
      @count_work(positions.size, on_long_search)
      @note_attempt(behind + bowled, positions)
    }

    closing = reached[reached.size - 1]
    if closing.is_empty() {
      @openings.value_at(at).positions = Map()  // Most overs lead nowhere, so this saves memory.
    } else {
      @open_next_overs(@openings.key_at(at), behind + reached.size - 1, closing)
    }

    at += 1
  }
}

fn Search.count_work(edit self, positions: Size, on_long_search: fn()) {
  if @work < long_search <= @work + positions { on_long_search() }
  @work += positions
}

// Keeps one of `positions`, which are reached after so many deliveries, if none has got as far.
fn Search.note_attempt(edit self, deliveries: Int, positions: Positions) {
  if deliveries <= @best.deliveries or positions.is_empty() { return }
  tally = positions.value_at(0).first_from(0) else panic("a position has a tally")
  @best = Attempt { deliveries, situation: positions.key_at(0).situation_at(@ledger, tally) }
}

// Hands the positions that close an over to each over that can follow it, within any outline.
fn Search.open_next_overs(edit self, stage: StageId, behind: Size, closing: Positions) {
  for turn in @order.turns_after(@book, stage) {
    edit next = @openings.get_or_insert(turn.stage, Opening { turn, behind })
    if @outline is some(outline) {
      add_within(edit next.positions, closing, outline[turn.stage].positions)
    } else {
      for progress, tallies in closing { add(edit next.positions, progress, tallies) }
    }
  }
}

// The positions that can be reached before each of the over's deliveries, and after the last.
fn Search.play_over(self, opening: Opening) -> List<Positions> {
  var reached: List<Positions> = [opening.positions]
  turn = opening.turn else return reached
  for ball, mark in turn.marks(@book) {
    var next = Positions()
    for progress, tallies in reached[ball] {
      progress.each_reading(@book, @ledger, tallies, turn.bowler, mark, (play, able) => {
        add(
          edit next,
          progress.after(@book, mark, play),
          tally_sets.raised(able, @ledger.rise(mark, play)),
        )
      })
    }

    reached.push(next)
  }

  reached
}

// Leaves each opening just the positions from which the innings can be completed, and compares all
// the deliveries that lead on from them.
fn Search.backtrack(edit self) -> List<Choice?> {
  var noted = List<Choice?>.filled(@length, none)
  for at in reverse 0..@openings.size {
    if @openings.value_at(at).positions.is_empty() { continue }
    turns = @order.turns_after(@book, @openings.key_at(at))
    opening = @openings.value_at(at)
    fitting = @strike_out(opening, turns, step => {
      edit choice = noted[opening.behind + step.ball]
      for tally in step.tallies.iter() {
        before = step.from.situation_at(@ledger, tally)
        note(edit choice, Delivery { before, play: step.play })

        // The other tallies can only differ in the score.
        if choice is some(kept) and kept.inferred.has(:score) { break }
      }
    })

    @openings.value_at(at).positions = fitting
  }

  noted
}

// Returns those of the opening's positions from which the innings can be completed. The openings of
// `turns`, which can follow it, have to have been through this already. `visit` is passed each step
// that's on the way.
fn Search.strike_out(self, opening: Opening, turns: [Turn], visit: fn(Step)) -> Positions {
  is_last = opening.behind + (opening.turn?.marks(@book).size else 0) == @length
  var fitting = Positions()
  for turn in turns {
    for progress, tallies in @openings[turn.stage].positions {
      add(edit fitting, progress, tallies)
    }
  }

  if fitting.is_empty() and not is_last { return fitting }

  reached = @play_over(opening)
  if is_last {
    for progress, tallies in reached[reached.size - 1] {
      complete = tally_sets.only(tallies, tally => progress.is_complete(@book, @ledger, tally))
      add(edit fitting, progress, complete)
    }
  }

  turn = opening.turn else return fitting
  for ball, mark in reverse turn.marks(@book) {
    var earlier = Positions()
    for progress, tallies in reached[ball] {
      progress.each_reading(@book, @ledger, tallies, turn.bowler, mark, (play, able) => {
        goal = fitting.get(progress.after(@book, mark, play)) else return
        rise = @ledger.rise(mark, play)
        var leading = copy able
        if rise == 0 {
          leading.retain_all(goal)  // Most plays hide nothing, and this spares them a second set.
        } else {
          leading.retain_all(tally_sets.lowered(goal, rise))
        }

        if leading.is_empty() { return }
        add(edit earlier, progress, leading)
        visit(Step { ball, from: progress, tallies: leading, play })
      })
    }

    fitting = earlier
  }

  fitting
}

fn note(edit choice: Choice?, delivery: Delivery) {
  // The first delivery to be noted is kept, and each later one marks just where it differs.
  claim choice?.delivery == ((old choice)?.delivery else delivery)
  claim if choice is some(kept) {
    every field: Field {
      kept.inferred.has(field)
        == (old choice is some(first)
          and (first.inferred.has(field) or doubt.differs(field, first.delivery, delivery)))
    }
  }

  if edit choice is some(first) { first.add_rival(delivery) } else { choice = Choice.new(delivery) }
}

// Follows the likeliest of the turns and plays that are left after backtracking.
fn Search.likeliest(edit self) -> List<Delivery> {
  var deliveries = List<Delivery>(), progress = Progress.new(@book), tally: Tally = 0
  var latest: Turn? = none, other_end: Size? = none
  while deliveries.size < @length {
    // Bowlers work in spells, so the likeliest is whoever bowled last from this end.
    turn = @order.turns_after(@book, latest?.stage else rota.start)
        .filter(each => has(@openings[each.stage].positions, progress, tally))
        .min_by(each => other_end != each.bowler)
      else panic("a fitting position has a way on")
    (latest, other_end) = (turn, latest?.bowler)

    var steps = List<Step>()
    opening = Opening { turn, behind: deliveries.size, positions: just(progress, tally) }
    turns = @order.turns_after(@book, turn.stage)
    _ = @strike_out(opening, turns, step => steps.push(step))

    for ball, mark in turn.marks(@book) {
      play = steps
          .filter(step => step.ball == ball and step.from == progress and step.tallies.has(tally))
          .map(step => step.play)
          .min_by(each => progress.rank(@ledger, tally, each))
        else panic("a fitting position has a way on")
      deliveries.push(Delivery { before: progress.situation_at(@ledger, tally), play })
      progress = progress.after(@book, mark, play)
      tally += @ledger.rise(mark, play)
    }
  }

  deliveries
}
