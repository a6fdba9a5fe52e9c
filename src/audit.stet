// The sums that a scorer checks at the close of play. They don't depend on the order of the
// deliveries, so a book that fails one has no fitting sequence, and can be told exactly why.
import ./cricket { Credit, Runs }
import ./rota
import ./scorebook { Book }

// `line` is none if no one line is to blame.
pub data Mismatch { line: Int?, message: Text }

pub fn mismatches(book: Book) -> List<Mismatch> {
  // Spacing means little while the overs themselves are wrong.
  overs = in_overs(book)
  (if overs.is_empty() { in_spacing(book) } else { overs })
    + in_ending(book)
    + in_allowance(book)
    + in_figures(book)
    + in_strokes(book)
    + in_balls(book)
    + in_resumptions(book)
    + in_wickets(book)
    + in_byes(book, :byes, book.byes)
    + in_byes(book, :leg_byes, book.leg_byes)
    + in_penalties(book)
    + in_total(book)
}

fn in_overs(book: Book) -> List<Mismatch> {
  overs = book.bowlers.flat_map(bowler => bowler.overs).sorted_by(over => over.line)
  var found = List<Mismatch>(), numbers = Set<Int>()
  unfinished = overs.count(over => over.valid_balls() < cricket.balls_per_over)
  for over in overs {
    line = over.line
    if over.marks[..over.marks.size - 1].count(mark => mark.call == :fair)
        >= cricket.balls_per_over {
      found.push(Mismatch { line, message: "this over goes on after its sixth valid ball" })
    } else if not over.is_complete() and unfinished > 1 {
      message =
        "this over has {over.valid_balls()} valid balls, and only one over can be unfinished"
      found.push(Mismatch { line, message })
    }

    number = over.number else continue
    if number < 1 or number > overs.size {
      found.push(Mismatch { line, message: "the overs are numbered from 1 to {overs.size}" })
    } else if numbers.has(number) {
      found.push(Mismatch { line, message: "another over is numbered {number}" })
    }

    numbers.add(number)
  }

  found
}

fn in_spacing(book: Book) -> List<Mismatch> {
  book.bowlers.filter_map(bowler => {
    for at, deadline in rota.deadlines(bowler.overs, book.over_count()) {
      if deadline < (bowler.overs[at].number else 1) {
        message = "{bowler.name}'s overs can't be bowled in this order without two in a row"
        return Mismatch { line: bowler.line, message }
      }
    }

    none
  })
}

// An over with no valid ball may be the start of one that another bowler finished, so the book has
// to show that the innings ended there.
fn in_ending(book: Book) -> List<Mismatch> {
  if book.target is some(target) and book.total.runs >= target { return [] }
  book.bowlers.flat_map(bowler => bowler.overs.filter_map(over => {
    if over.valid_balls() > 0 or over.number is not none { return none }
    message = "this over has no valid ball: number it if the innings really ended there"
    Mismatch { line: over.line, message }
  }))
}

fn in_allowance(book: Book) -> List<Mismatch> {
  allowance = book.allowance else return []
  if book.over_count() <= allowance.overs { return [] }
  message =
    "the bowlers have {book.over_count()} overs, and the innings could last only {allowance.overs}"
  [Mismatch { line: allowance.line, message }]
}

fn in_figures(book: Book) -> List<Mismatch> {
  book.bowlers.filter_map(bowler => {
    marked = bowler.marked_figures()
    if marked == bowler.figures { return none }
    message = "{bowler.name}'s deliveries come to {marked}, not {bowler.figures}"
    Mismatch { line: bowler.line, message }
  })
}

fn in_strokes(book: Book) -> List<Mismatch> {
  var found = book.batters.filter_map(batter => {
    scored = batter.strokes.sum(runs => Int(runs))
    if scored == batter.runs { return none }
    message = "{batter.name}'s scores come to {scored}, not {batter.runs}"
    Mismatch { line: batter.line, message }
  })

  strokes = book.batters.flat_map(batter => batter.strokes)
  marks = book.marks().filter(mark => mark.may_be_stroke())
  for runs in Set.of(strokes + marks.map(mark => mark.runs)).keys().sorted() {
    hit = strokes.count(each => each == runs)
    least = marks.count(mark => mark.runs == runs and mark.call == :fair)
    most = marks.count(mark => mark.runs == runs)
    if least <= hit <= most { continue }
    message = "the batters have {hit.with_noun("score", "scores")} of {runs}, "
      + "and the bowlers have {hit.clamp(least, most)}"
    found.push(Mismatch { line: none, message })
  }

  found
}

fn in_balls(book: Book) -> List<Mismatch> {
  var found = book.batters.filter_map(batter => {
    balls = try batter.balls
    if balls >= batter.strokes.size { return none }
    message = "{batter.name} has {batter.strokes.size.with_noun("score", "scores")} "
      + "from {balls.with_noun("ball", "balls")}"
    Mismatch { line: batter.line, message }
  })

  given = book.batters.filter_map(batter => batter.balls)
  faced = given.sum(balls => Int(balls))
  bowled = book.marks().count(mark => mark.call != :wide)
  if faced > bowled or (faced < bowled and given.size == book.batters.size) {
    message = "the balls faced come to {faced}, and the deliveries other than wides to {bowled}"
    found.push(Mismatch { line: none, message })
  }

  found
}

fn in_resumptions(book: Book) -> List<Mismatch> {
  var found = List<Mismatch>()
  for index, again in book.batters {
    place = book.first_line_of(index) else continue
    (first, line) = (book.batters[place], again.line)
    if place > index or first.out?.how != :retired {
      message = "{again.name} needs {first.name} to be an earlier line that says 'retired'"
      found.push(Mismatch { line, message })
    } else if place == index - 1 {
      message = "{again.name} can't be the next in after {first.name}, who has to miss a delivery"
      found.push(Mismatch { line, message })
    }
  }

  found
}

fn in_wickets(book: Book) -> List<Mismatch> {
  victims = book.batters.filter_map(batter => batter.out).filter(out => out.how.is_bowlers)
  var found = List<Mismatch>()
  for index, bowler in book.bowlers {
    named = victims.count(out => out.bowler == index)
    if named <= bowler.figures.wickets { continue }
    message = "the batters give {bowler.name} {named.with_noun("wicket", "wickets")}, "
      + "and the figures have {bowler.figures.wickets}"
    found.push(Mismatch { line: bowler.line, message })
  }

  taken = book.marks().count(mark => mark.is_wicket)
  if taken != victims.size {
    message = "the batters give the bowlers {victims.size.with_noun("wicket", "wickets")}, "
      + "and the deliveries have {taken}"
    found.push(Mismatch { line: none, message })
  }

  found
}

fn in_byes(book: Book, credit: Credit, listed: [Runs]) -> List<Mismatch> {
  marked = book.marks().filter(mark => mark.credit == credit).map(mark => mark.runs)
  (mark, keyword) = if credit == :byes { ("b", "byes") } else { ("lb", "leg-byes") }
  unlisted(marked, listed, mark, keyword)
}

fn in_penalties(book: Book) -> List<Mismatch> {
  marked = book.marks().map(mark => mark.award).filter(runs => runs > 0)
  unlisted(marked, book.penalties, "+p", "penalties")
}

fn unlisted(marked: [Runs], listed: [Runs], mark: Str, keyword: Str) -> List<Mismatch> {
  Set.of(marked).keys().filter_map(runs => {
    if marked.count(each => each == runs) <= listed.count(each => each == runs) { return none }
    Mismatch {
      line: none,
      message: "the bowlers have a {mark}{runs} that '{keyword}' doesn't list",
    }
  })
}

fn in_total(book: Book) -> List<Mismatch> {
  var found = List<Mismatch>()
  total = book.total
  runs = book.bowlers.sum(bowler => bowler.figures.runs)
    + (book.byes + book.leg_byes + book.penalties).sum(each => Int(each))
  if runs != total.runs {
    extras = if book.penalties.is_empty() {
      "byes and leg byes"
    } else {
      "byes, leg byes and penalties"
    }

    message = "the bowlers' runs, {extras} come to {runs}, not {total.runs}"
    found.push(Mismatch { line: total.line, message })
  }

  wickets = book.batters.count(batter => batter.out is some(out) and out.how.is_wicket)
  if wickets != total.wickets {
    message = "the batters who are out come to {wickets}, not {total.wickets}"
    found.push(Mismatch { line: total.line, message })
  }

  found
}
