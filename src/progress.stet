// How far a sequence has got through the batters' scores and the marked extras, and so what the
// next mark in a bowler's analysis can mean. The hidden extras are counted apart, in a Tally.
part exits

import ./cricket { Credit, Exit, How, Play, Role, Runs, Situation }
import ./hidden_extras { Kind, Ledger, Marked }
import ./scorebook { Book, Dismissal, Mark }
import ./tally_sets { Tallies, Tally }

// A count of one batter's scores or balls, which can't pass their runs or balls in the book. The
// search holds millions of positions, and a wider count would slow it.
pub type Count = u32

// One of the two batters who are in.
pub data AtCrease {
  batter: Size,
  strokes: Count = 0,  // how many of their scores they've made
  balls: Count = 0,    // how many they've faced, or 0 if the book doesn't give their balls
}

// The team's score isn't here, since it depends on the tally too.
pub type Progress {
  pub readonly valid_balls: Size = 0,
  conceded: Int = 0,  // the runs that are charged to the bowlers
  pub readonly wickets: Int = 0,
  pub readonly striker: AtCrease = AtCrease { batter: 0 },
  pub readonly non_striker: AtCrease = AtCrease { batter: 1 },
  marked: Marked = Marked {},
  no_ball_extras: Int,  // the runs still to come from no-balls that are in no batter's scores
}

pub fn Progress.new(book: Book) -> Progress {
  Progress {
    no_ball_extras: book.marks().filter(mark => mark.may_be_stroke()).sum(mark => Int(mark.runs))
      - book.batters.sum(batter => Int(batter.runs)),
  }
}

pub fn Progress.score(self, ledger: Ledger, tally: Tally) -> Int {
  @conceded + ledger.runs(@marked, tally)
}

pub fn Progress.situation_at(self, ledger: Ledger, tally: Tally) -> Situation {
  @situation_with(@score(ledger, tally))
}

fn Progress.situation_with(self, runs: Int) -> Situation {
  Situation {
    valid_balls: @valid_balls,
    runs,
    wickets: @wickets,
    striker: @striker.batter,
    non_striker: @non_striker.batter,
  }
}

fn Progress.in_role(self, who: Role) -> AtCrease {
  match who {
    :striker => @striker
    :non_striker => @non_striker
  }
}

// None if the batter has left, or is still to come in.
pub fn Progress.at_crease(self, batter: Size) -> AtCrease? {
  if batter == @striker.batter { return @striker }
  if batter == @non_striker.batter { return @non_striker }
  none
}

// Batters come in in order, so the latest to arrive is one of the two at the crease.
pub fn Progress.next_batter(self) -> Size { max(@striker.batter, @non_striker.batter) + 1 }

// Where the same sequence would be in a book that gave no balls faced.
pub fn Progress.without_balls(self) -> Progress {
  Progress {
    ..self,
    striker: AtCrease { ..@striker, balls: 0 },
    non_striker: AtCrease { ..@non_striker, balls: 0 },
  }
}

fn AtCrease.after_facing(self, book: Book, play: Play) -> AtCrease {
  var next = self
  if play.runs_for(:bat) > 0 { next.strokes += 1 }
  if play.call != :wide and book.batters[@batter].balls is not none { next.balls += 1 }
  next
}

// `play` has to be one of the readings of `mark`.
pub fn Progress.after(self, book: Book, mark: Mark, play: Play) -> Progress {
  faced = Progress { ..self, striker: @striker.after_facing(book, play) }

  // The score has no say in the ends, the over or the wickets.
  Situation { valid_balls, wickets, striker, non_striker, .. } = @situation_with(0).after(play)
  Progress {
    valid_balls,
    conceded: @conceded + play.runs_conceded(),
    wickets,
    striker: faced.at_crease(striker) else AtCrease { batter: striker },
    non_striker: faced.at_crease(non_striker) else AtCrease { batter: non_striker },
    marked: @marked.after(mark),
    no_ball_extras: @no_ball_extras - if play.call == :no_ball { play.runs_for(:call) } else { 0 },
  }
}

// Whether the innings can end after its last mark with nothing in the book left over. If that ball
// ended an innings or two, the batters at the crease may be newcomers who aren't in the book.
pub fn Progress.is_complete(self, book: Book, ledger: Ledger, tally: Tally) -> Bool {
  tally == ledger.final_tally()
    and @next_batter() >= book.batters.size
    and [@striker, @non_striker].all(each => {
      batter = book.batters.get(each.batter) else return true
      batter.out is none
        and each.strokes == batter.strokes.size
        and (batter.balls is none or batter.balls == each.balls)
    })
}

// Passes `visit` each play that `mark` could stand for at this point, with those of `tallies` that
// allow it, which may be none of them.
pub fn Progress.each_reading(
  self,
  book: Book,
  ledger: Ledger,
  tallies: Tallies,
  bowler: Size,
  mark: Mark,
  visit: fn(Play, Tallies),
) {
  if not @can_face(book, mark) { return }

  in_time = if @highest_score(book, ledger) is some(highest) {
    tally_sets.only(tallies, tally => @score(ledger, tally) <= highest)
  } else {
    tallies
  }

  @each_score(book, ledger, in_time, mark, (runs, credit, scoring) => {
    @each_award(ledger, scoring, mark, (award, able) => {
      play = Play { bowler, call: mark.call, runs, credit, award }
      @each_exit(book, ledger, able, mark, play, visit)
    })
  })
}

// Whether the batters who are in can take the ball that `mark` stands for.
fn Progress.can_face(self, book: Book, mark: Mark) -> Bool {
  is_all_out = @next_batter() > book.batters.size
  if is_all_out { return false }

  // A striker who has had all the balls that the book gives them can only be bowled a wide.
  mark.call == :wide or book.batters[@striker.batter].balls != @striker.balls
}

// Play can't go on with a batter who should have been out by now, or once the target is reached.
fn Progress.highest_score(self, book: Book, ledger: Ledger) -> Int? {
  fall = @next_fall(book)
  target = @target_in_reach(book, ledger, more: 0) else return fall
  if fall is some(score) { min(score, target - 1) } else { target - 1 }
}

// The book's target, if `more` runs would reach it with some tally. The final tally has the most
// runs, so for most of a chase this saves trying each of them.
fn Progress.target_in_reach(self, book: Book, ledger: Ledger, more: Int) -> Runs? {
  target = try book.target
  if @score(ledger, ledger.final_tally()) + more >= target { target } else { none }
}

// The lower of the scores on which the two batters leave, of those that the book gives.
fn Progress.next_fall(self, book: Book) -> Runs? {
  striker = book.batters[@striker.batter].out?.fell_at
  partner = book.batters[@non_striker.batter].out?.fell_at
  if striker is some(a) and partner is some(b) { min(a, b) } else { striker else partner }
}

// Passes `visit` each number of runs that `mark` could stand for, and where they go.
fn Progress.each_score(
  self,
  book: Book,
  ledger: Ledger,
  tallies: Tallies,
  mark: Mark,
  visit: fn(Runs, Credit, Tallies),
) {
  if mark.credit is some(credit) {
    kind = Kind.from_credit(credit)
    able = tally_sets.only(tallies, tally => ledger.next(kind, @marked, tally) == mark.runs)
    visit(mark.runs, credit, able)
  } else if mark.runs > 0 {
    stroke = book.batters[@striker.batter].strokes.get(@striker.strokes)
    if mark.may_be_stroke() and stroke == mark.runs { visit(mark.runs, :bat, tallies) }
    if mark.call == :wide or (mark.call == :no_ball and mark.runs <= @no_ball_extras) {
      visit(mark.runs, :call, tallies)
    }
  } else {
    visit(0, :bat, tallies)
    if mark.call == :wide or mark.is_wicket { return }
    ledger.each_hidden(:byes, @marked, tallies, (runs, able) => visit(runs, :byes, able))
    ledger.each_hidden(:leg_byes, @marked, tallies, (runs, able) => visit(runs, :leg_byes, able))
  }
}

// Passes `visit` each award of penalty runs that could come with `mark`, with 0 for none.
fn Progress.each_award(
  self,
  ledger: Ledger,
  tallies: Tallies,
  mark: Mark,
  visit: fn(Runs, Tallies),
) {
  if mark.award > 0 {
    able = tally_sets.only(tallies, tally => ledger.next(:penalties, @marked, tally) == mark.award)
    visit(mark.award, able)
  } else {
    visit(0, tallies)
    ledger.each_hidden(:penalties, @marked, tallies, visit)
  }
}

// Lower is likelier. If the plain dot always came first, a sequence would save its byes and
// penalty runs for the end.
pub fn Progress.rank(self, ledger: Ledger, tally: Tally, play: Play) -> Int {
  var rank = 0
  if play.credit is :byes | :leg_byes {
    rank += @timing(ledger, tally, Kind.from_credit(play.credit))
  }

  if play.award > 0 { rank += @timing(ledger, tally, :penalties) }
  rank
}

fn Progress.timing(self, ledger: Ledger, tally: Tally, kind: Kind) -> Int {
  if ledger.is_due(kind, @marked, tally, @valid_balls) { -1 } else { 1 }
}
