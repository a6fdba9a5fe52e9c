// The final check, which keeps the score afresh from the deliveries. It shares no code with the
// audit or the search.
part proofs/verify

import ./cricket { Credit, Delivery, How, Innings, Play, Runs, Situation }
import ./scorebook { Batter, Book, Bowler, Figures, Mark, Over }

pub fn reproduces(book: Book, innings: Innings) -> Bool {
  claim if result { adds_up(book, innings.deliveries) }
  claim if result {
    every index, batter in book.batters {
      runs_scored(index, innings.deliveries) == batter.runs
        and follows_line(index, batter, innings.deliveries)
    }
  }

  claim if result {
    every index, bowler in book.bowlers {
      figures(index, innings.deliveries) == bowler.figures
        and follows_analysis(index, bowler, innings.deliveries)
    }
  }

  claim if result { everyone_comes_in_order(book, innings) }

  deliveries = innings.deliveries
  for index, batter in book.batters {
    // The invariants here and below spare the prover a long search.
    invariant every done in 0..index { runs_off_bat(done, deliveries) == book.batters[done].runs }
    invariant every done in 0..index { faces_their_balls(done, book.batters[done], deliveries) }

    if runs_scored(index, deliveries) != batter.runs { return false }
    if not follows_line(index, batter, deliveries) { return false }
    if batter.balls is some(balls) and balls_faced(index, deliveries) != balls { return false }
  }

  for index, bowler in book.bowlers {
    // Each bowler so far has the book's figures.
    invariant every done in 0..index {
      come_to(deliveries.filter(each => each.play.bowler == done), book.bowlers[done].figures)
    }

    if figures(index, deliveries) != bowler.figures { return false }
    if not follows_analysis(index, bowler, deliveries) { return false }
  }

  deliveries.all(each => names_players_in(book, each) and is_lawful(book, each.play))
    and deliveries.all(names_leavers_in_order)
    and deliveries.all(each => is_in_play(book, each.before))
    and deliveries.all(each => not is_run_out_after_winning(book, each))
    and everyone_comes_in_order(book, innings)
    and everyone_resumes_in_time(book, deliveries)
    and scores_of(:byes, deliveries) == book.byes
    and scores_of(:leg_byes, deliveries) == book.leg_byes
    and deliveries.map(each => each.play.award).filter(runs => runs > 0) == book.penalties
    and deliveries.sum(each => each.play.team_runs()) == book.total.runs
    and deliveries.sum(each => each.play.wickets()) == book.total.wickets
}

// Each batter's line.

fn runs_scored(batter: Int, deliveries: [Delivery]) -> Int {
  claim result == runs_off_bat(batter, deliveries)

  deliveries.sum(each => if each.before.striker == batter {
    Int(each.play.runs_for(:bat))
  } else {
    0
  })
}

// Whether the batter makes the book's scores in the book's order, and leaves as it says.
fn follows_line(index: Int, batter: Batter, deliveries: [Delivery]) -> Bool {
  faced = deliveries.filter(each => each.before.striker == index)
  if scores_of(:bat, faced) != batter.strokes { return false }

  last = deliveries.first_where(each => each.sees_off(index)) else return batter.out is none
  out = batter.out else return false
  how_left(index, last) == out.how
    and (out.bowler is none or out.bowler == last.play.bowler)
    and (out.fell_at is none or out.fell_at == last.before.runs + last.play.team_runs())
}

pub fn balls_faced(batter: Int, deliveries: [Delivery]) -> Int {
  deliveries.count(each => each.before.striker == batter and each.play.call != :wide)
}

// What was scored in this way, in order, leaving out the balls on which nothing was.
fn scores_of(credit: Credit, deliveries: [Delivery]) -> List<Runs> {
  deliveries.map(each => each.play.runs_for(credit)).filter(runs => runs > 0)
}

// How the batter's innings ended, if it did on this delivery.
pub fn how_left(batter: Int, delivery: Delivery) -> How? {
  exit = try delivery.play.exit
  if delivery.departed() == batter { return exit.how }
  if delivery.also_departed() == batter { exit.partner } else { none }
}

// Each bowler's analysis.

fn figures(bowler: Int, deliveries: [Delivery]) -> Figures {
  claim come_to(deliveries.filter(each => each.play.bowler == bowler), result)

  bowled = deliveries.filter(each => each.play.bowler == bowler)
  Figures {
    valid_balls: bowled.count(each => each.play.call == :fair),
    maidens: bowled.chunks_by(each => each.before.over()).count(is_maiden),
    runs: bowled.sum(each => each.play.runs_conceded()),
    wickets: bowled.count(each => is_bowlers_wicket(each.play)),
  }
}

fn is_maiden(over: [Delivery]) -> Bool {
  claim result == concedes_nothing(over)

  over.size == cricket.balls_per_over and over.all(each => each.play.runs_conceded() == 0)
}

pub fn is_bowlers_wicket(play: Play) -> Bool { play.exit is some(exit) and exit.how.is_bowlers }

// Whether the bowler bowls the book's overs, in the book's order.
fn follows_analysis(index: Int, bowler: Bowler, deliveries: [Delivery]) -> Bool {
  bowled = deliveries.filter(each => each.play.bowler == index)
  overs = bowled.chunks_by(each => each.before.over())
  if overs.size != bowler.overs.size { return false }
  for at, over in bowler.overs {
    if not follows_over(over, overs[at]) { return false }
  }

  true
}

fn follows_over(over: Over, deliveries: [Delivery]) -> Bool {
  if deliveries.size != over.marks.size { return false }
  for at, each in deliveries {
    if over.number is some(number) and number != each.before.over() { return false }
    if not may_be_marked(each.play, over.marks[at]) { return false }
  }

  true
}

// A scorer always marks the runs that are charged to the bowler, and may leave out byes and
// penalty runs.
fn may_be_marked(play: Play, mark: Mark) -> Bool {
  if mark.call != play.call or mark.is_wicket != is_bowlers_wicket(play) { return false }
  if mark.award > 0 and mark.award != play.award { return false }
  if mark.credit is some(credit) { return play.credit == credit and play.runs == mark.runs }
  play.runs_for(:bat) + play.runs_for(:call) == mark.runs
}

// Each delivery.

pub fn names_players_in(book: Book, delivery: Delivery) -> Bool {
  delivery.play.bowler < book.bowlers.size
    and max(delivery.before.striker, delivery.before.non_striker) < book.batters.size
}

// Whether the runs and the dismissal could come from such a ball at all.
pub fn is_lawful(book: Book, play: Play) -> Bool {
  can_score = match play.credit {
    :call => play.call != :fair
    :bat | :byes | :leg_byes => play.call != :wide
  }

  if play.runs > 0 and not can_score { return false }
  exit = play.exit else return true
  if exit.how.is_bowlers and (exit.who != :striker or play.runs > 0) { return false }
  if exit.partner is some(how) and not how.is_retirement() { return false }

  // Two new batters may take either end, however the last two left.
  needs_crossing = exit.has_crossed and exit.partner is none
  match exit.how {
    :bowled | :lbw => play.call == :fair and not needs_crossing
    :caught => play.call == :fair and (book.may_cross_on_catch or not needs_crossing)
    :stumped | :hit_wicket => play.call != :no_ball and not needs_crossing
    :run_out | :obstructing => play.runs < cricket.boundary
    :retired | :retired_out => not needs_crossing
  }
}

// Of two batters who retire together, the earlier in the batting order is named first.
pub fn names_leavers_in_order(delivery: Delivery) -> Bool {
  exit = delivery.play.exit else return true
  second = delivery.also_departed() else return true
  not exit.how.is_retirement() or delivery.before.batter(exit.who) < second
}

// Whether the chase is still on, so that another ball may be bowled.
pub fn is_in_play(book: Book, situation: Situation) -> Bool {
  (book.allowance is not some(allowance) or situation.over() <= allowance.overs)
    and (book.target is not some(target) or situation.runs < target)
}

// The match is over once the winning run is made, so it's too late for a run out or an obstruction.
pub fn is_run_out_after_winning(book: Book, delivery: Delivery) -> Bool {
  target = book.target else return false
  exit = delivery.play.exit else return false
  exit.how is :run_out | :obstructing and delivery.before.runs >= target - delivery.play.team_runs()
}

// The order in which the players appear.

// Every batter who's listed comes in, and the bowlers come on as they're listed.
fn everyone_comes_in_order(book: Book, innings: Innings) -> Bool {
  innings.now.next_batter() >= book.batters.size
    and Set.of(innings.deliveries.map(each => each.play.bowler)).keys().is_sorted()
}

// Where a book lists both NAME and "NAME (resumed)", they're one person.
fn everyone_resumes_in_time(book: Book, deliveries: [Delivery]) -> Bool {
  claim if result { all_resume_after_a_break(book, deliveries) }

  for again, later in book.batters {
    name = later.name.strip_suffix(" (resumed)") else continue
    for first, earlier in book.batters {
      if earlier.name == name and not resumes_in_time(first, again, deliveries) { return false }
    }
  }

  true
}

// Whether `first` retires, and another ball is bowled before `again` comes in.
fn resumes_in_time(first: Int, again: Int, deliveries: [Delivery]) -> Bool {
  claim if result { resumes_after_a_break(first, again, deliveries) }

  left = deliveries.find_where(each => how_left(first, each) == :retired) else return false
  until_missed = deliveries.slice(0, left + 2) else return false
  until_missed.all(each => each.before.next_batter() <= again)
}
