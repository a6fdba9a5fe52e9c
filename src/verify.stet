// The final check, which keeps the score afresh from the deliveries. It shares no code with the
// audit or the search.
import ./cricket { Delivery }
import ./scorebook { Batter, Book, Figures }

pub fn reproduces(book: Book, deliveries: [Delivery]) -> Bool {
  claim if result {
    deliveries.sum(each => each.play.team_runs()) == book.total.runs
      and deliveries.count(each => each.play.takes_wicket()) == book.total.wickets
  }

  claim if result {
    every index, batter in book.batters { runs_scored(index, deliveries) == batter.runs }
  }

  claim if result {
    every index, bowler in book.bowlers { figures(index, deliveries) == bowler.figures }
  }

  for index, batter in book.batters {
    if runs_scored(index, deliveries) != batter.runs { return false }
    if not follows_line(index, batter, deliveries) { return false }
  }

  for index, bowler in book.bowlers {
    if figures(index, deliveries) != bowler.figures { return false }
  }

  deliveries.all(each => each.before.next_batter() <= book.batters.size)
    and deliveries.sum(each => each.play.team_runs()) == book.total.runs
    and deliveries.count(each => each.play.takes_wicket()) == book.total.wickets
}

fn runs_scored(batter: Int, deliveries: [Delivery]) -> Int {
  deliveries.sum(each => if each.before.striker == batter {
    Int(each.play.runs_for(:bat))
  } else {
    0
  })
}

// Whether the batter makes the book's scores in the book's order, and leaves as it says.
fn follows_line(index: Int, batter: Batter, deliveries: [Delivery]) -> Bool {
  faced = deliveries.filter(each => each.before.striker == index)
  strokes = faced.map(each => each.play.runs_for(:bat)).filter(runs => runs > 0)
  if strokes != batter.strokes { return false }

  last = deliveries.first_where(each => each.departed() == index) else return batter.out is none
  out = batter.out else return false
  last.play.exit?.how == out.how
    and (out.bowler is none or out.bowler == last.play.bowler)
    and (out.fell_at is none or out.fell_at == last.before.runs + last.play.team_runs())
}

fn figures(bowler: Int, deliveries: [Delivery]) -> Figures {
  bowled = deliveries.filter(each => each.play.bowler == bowler)
  Figures {
    valid_balls: bowled.count(each => each.play.call == :fair),
    maidens: bowled.chunks_by(each => each.before.over()).count(is_maiden),
    runs: bowled.sum(each => each.play.runs_conceded()),
    wickets: bowled.count(each => each.play.exit is some(exit) and exit.how.is_bowlers),
  }
}

fn is_maiden(over: [Delivery]) -> Bool {
  over.size == cricket.balls_per_over and over.all(each => each.play.runs_conceded() == 0)
}
