// How far a sequence has got through the batters' scores and the marked extras, and so what the
// next mark in a bowler's analysis can mean. The hidden extras are counted apart, in a Tally.
import ./byes { Kind, Ledger, Marked, Tallies, Tally }
import ./cricket { Credit, Exit, How, Play, Role, Runs, Situation }
import ./scorebook { Book, Dismissal, Mark }

// A count of one batter's scores or balls, which can't pass their runs or balls in the book. The
// search holds millions of positions, and a wider count would slow it.
pub type Count = u32

// One of the two batters who are in.
pub data AtCrease {
  batter: Size,
  strokes: Count = 0,  // how many of their scores they've made
  balls: Count = 0,    // how many they've faced, or 0 if the book doesn't give their balls
}

// The team's score isn't here, since it depends on the tally too.
pub type Progress {
  pub readonly valid_balls: Size = 0,
  conceded: Int = 0,  // the runs that are charged to the bowlers
  pub readonly wickets: Int = 0,
  pub readonly striker: AtCrease = AtCrease { batter: 0 },
  pub readonly non_striker: AtCrease = AtCrease { batter: 1 },
  marked: Marked = Marked {},
  no_ball_extras: Int,  // the runs still to come from no-balls that are in no batter's scores
}

pub fn Progress.new(book: Book) -> Progress {
  Progress {
    no_ball_extras: book.marks().filter(mark => mark.may_be_stroke()).sum(mark => Int(mark.runs))
      - book.batters.sum(batter => Int(batter.runs)),
  }
}

pub fn Progress.score(self, ledger: Ledger, tally: Tally) -> Int {
  @conceded + ledger.runs(@marked, tally)
}

pub fn Progress.situation_at(self, ledger: Ledger, tally: Tally) -> Situation {
  @situation_with(@score(ledger, tally))
}

fn Progress.situation_with(self, runs: Int) -> Situation {
  Situation {
    valid_balls: @valid_balls,
    runs,
    wickets: @wickets,
    striker: @striker.batter,
    non_striker: @non_striker.batter,
  }
}

fn Progress.in_role(self, who: Role) -> AtCrease {
  match who {
    :striker => @striker
    :non_striker => @non_striker
  }
}

// None if the batter has left, or is still to come in.
pub fn Progress.at_crease(self, batter: Size) -> AtCrease? {
  if batter == @striker.batter { return @striker }
  if batter == @non_striker.batter { return @non_striker }
  none
}

// Batters come in in order, so the latest to arrive is one of the two at the crease.
pub fn Progress.next_batter(self) -> Size { max(@striker.batter, @non_striker.batter) + 1 }

// Where the same sequence would be in a book that gave no balls faced.
pub fn Progress.without_balls(self) -> Progress {
  Progress {
    ..self,
    striker: AtCrease { ..@striker, balls: 0 },
    non_striker: AtCrease { ..@non_striker, balls: 0 },
  }
}

fn AtCrease.after_facing(self, book: Book, play: Play) -> AtCrease {
  var next = self
  if play.runs_for(:bat) > 0 { next.strokes += 1 }
  if play.call != :wide and book.batters[@batter].balls is not none { next.balls += 1 }
  next
}

// `play` has to be one of the readings of `mark`.
pub fn Progress.after(self, book: Book, mark: Mark, play: Play) -> Progress {
  faced = Progress { ..self, striker: @striker.after_facing(book, play) }

  // The score has no say in the ends, the over or the wickets.
  Situation { valid_balls, wickets, striker, non_striker, .. } = @situation_with(0).after(play)
  Progress {
    valid_balls,
    conceded: @conceded + play.runs_conceded(),
    wickets,
    striker: faced.at_crease(striker) else AtCrease { batter: striker },
    non_striker: faced.at_crease(non_striker) else AtCrease { batter: non_striker },
    marked: @marked.after(mark),
    no_ball_extras: @no_ball_extras - if play.call == :no_ball { play.runs_for(:call) } else { 0 },
  }
}

// Whether the innings can end after its last mark with nothing in the book left over. If that ball
// ended an innings or two, the batters at the crease may be newcomers who aren't in the book.
pub fn Progress.is_complete(self, book: Book, ledger: Ledger, tally: Tally) -> Bool {
  tally == ledger.final_tally()
    and @next_batter() >= book.batters.size
    and [@striker, @non_striker].all(each => {
      batter = book.batters.get(each.batter) else return true
      batter.out is none
        and each.strokes == batter.strokes.size
        and (batter.balls is none or batter.balls == each.balls)
    })
}

// Passes `visit` each play that `mark` could stand for at this point, with those of `tallies` that
// allow it, which may be none of them.
pub fn Progress.each_reading(
  self,
  book: Book,
  ledger: Ledger,
  tallies: Tallies,
  bowler: Size,
  mark: Mark,
  visit: fn(Play, Tallies),
) {
  if @next_batter() > book.batters.size { return }
  if mark.call != :wide and book.batters[@striker.batter].balls == @striker.balls { return }

  in_time = if @highest_score(book, ledger) is some(highest) {
    byes.only(tallies, tally => @score(ledger, tally) <= highest)
  } else {
    tallies
  }

  @each_score(book, ledger, in_time, mark, (runs, credit, scoring) => {
    @each_award(ledger, scoring, mark, (award, able) => {
      play = Play { bowler, call: mark.call, runs, credit, award }
      @each_exit(book, ledger, able, mark, play, visit)
    })
  })
}

// Play can't go on with a batter who should have been out by now, or once the target is reached.
// To save trying each tally, the target is left out until the last of them would reach it.
fn Progress.highest_score(self, book: Book, ledger: Ledger) -> Int? {
  fall = @next_fall(book)
  target = book.target else return fall
  if @score(ledger, ledger.final_tally()) < target { return fall }
  if fall is some(score) { min(score, target - 1) } else { target - 1 }
}

// The lower of the scores on which the two batters leave, of those that the book gives.
fn Progress.next_fall(self, book: Book) -> Runs? {
  striker = book.batters[@striker.batter].out?.fell_at
  partner = book.batters[@non_striker.batter].out?.fell_at
  if striker is some(a) and partner is some(b) { min(a, b) } else { striker else partner }
}

// Passes `visit` each way for `play` to end, with nobody, one batter or both leaving.
fn Progress.each_exit(
  self,
  book: Book,
  ledger: Ledger,
  able: Tallies,
  mark: Mark,
  play: Play,
  visit: fn(Play, Tallies),
) {
  if not mark.is_wicket { visit(play, able) }
  for who in Role.all {
    out = @due_dismissal(book, play, who) else continue
    if not allows(mark, play.bowler, who, out) { continue }
    if not @may_come_in(book, @next_batter()) { continue }
    exit = Exit { who, how: out.how }
    var on_score = @on_score(ledger, able, play, out)
    if out.how.needs_a_live_ball() {
      if play.runs >= cricket.boundary { continue }
      if book.target is some(target) { @keep_short_of(target, ledger, play, edit on_score) }
    }

    visit(Play { ..play, exit }, on_score)
    if may_cross(book, out.how) {
      visit(Play { ..play, exit: Exit { ..exit, has_crossed: true } }, on_score)
    }

    partner = @due_dismissal(book, play, who.other()) else continue
    if not @may_take_along(exit, partner.how) { continue }
    if not @may_come_in(book, @next_batter() + 1) { continue }
    both_on_score = @on_score(ledger, on_score, play, partner)
    for has_crossed in [false, true] {
      visit(
        Play { ..play, exit: Exit { ..exit, has_crossed, partner: partner.how } },
        both_on_score,
      )
    }
  }
}

// Whether a batter may come in after this ball. One who resumes has to have been away for it. The
// audit has checked that their first line says `retired`, and is early enough to have come in.
fn Progress.may_come_in(self, book: Book, batter: Size) -> Bool {
  first = book.first_line_of(batter) else return true
  @at_crease(first) is none
}

// Those of `tallies` with which `play` brings the score to the one that the batter left on.
fn Progress.on_score(
  self,
  ledger: Ledger,
  tallies: Tallies,
  play: Play,
  out: Dismissal,
) -> Tallies {
  fall = out.fell_at else return tallies
  byes.only(tallies, tally => @score(ledger, tally) + play.team_runs() == fall)
}

// Leaves those of `tallies` with which `play` doesn't bring the score to `target`. As above,
// they're only tried if the last of them would.
fn Progress.keep_short_of(self, target: Runs, ledger: Ledger, play: Play, edit tallies: Tallies) {
  needed = target - play.team_runs()
  if @score(ledger, ledger.final_tally()) < needed { return }
  tallies = byes.only(tallies, tally => @score(ledger, tally) < needed)
}

// The other batter can leave too, but only by retiring. If both retire, the exit is that of the
// earlier in the batting order, so that there's just one way to say so.
fn Progress.may_take_along(self, exit: Exit, partner: How) -> Bool {
  is_earlier = @in_role(exit.who).batter < @in_role(exit.who.other()).batter
  partner.is_retirement() and (is_earlier or not exit.how.is_retirement())
}

fn Progress.each_score(
  self,
  book: Book,
  ledger: Ledger,
  tallies: Tallies,
  mark: Mark,
  visit: fn(Runs, Credit, Tallies),
) {
  if mark.credit is some(credit) {
    kind = Kind.from_credit(credit)
    able = byes.only(tallies, tally => ledger.next(kind, @marked, tally) == mark.runs)
    visit(mark.runs, credit, able)
  } else if mark.runs > 0 {
    stroke = book.batters[@striker.batter].strokes.get(@striker.strokes)
    if mark.may_be_stroke() and stroke == mark.runs { visit(mark.runs, :bat, tallies) }
    if mark.call == :wide or (mark.call == :no_ball and mark.runs <= @no_ball_extras) {
      visit(mark.runs, :call, tallies)
    }
  } else {
    visit(0, :bat, tallies)
    if mark.call == :wide or mark.is_wicket { return }
    ledger.each_hidden(:byes, @marked, tallies, (runs, able) => visit(runs, :byes, able))
    ledger.each_hidden(:leg_byes, @marked, tallies, (runs, able) => visit(runs, :leg_byes, able))
  }
}

fn Progress.each_award(
  self,
  ledger: Ledger,
  tallies: Tallies,
  mark: Mark,
  visit: fn(Runs, Tallies),
) {
  if mark.award > 0 {
    able = byes.only(tallies, tally => ledger.next(:penalties, @marked, tally) == mark.award)
    visit(mark.award, able)
  } else {
    visit(0, tallies)
    ledger.each_hidden(:penalties, @marked, tallies, visit)
  }
}

// Lower is likelier. If the plain dot always came first, a sequence would save its byes and
// penalty runs for the end.
pub fn Progress.rank(self, ledger: Ledger, tally: Tally, play: Play) -> Int {
  var rank = 0
  if play.credit is :byes | :leg_byes {
    rank += @timing(ledger, tally, Kind.from_credit(play.credit))
  }

  if play.award > 0 { rank += @timing(ledger, tally, :penalties) }
  rank
}

fn Progress.timing(self, ledger: Ledger, tally: Tally, kind: Kind) -> Int {
  if ledger.is_due(kind, @marked, tally, @valid_balls) { -1 } else { 1 }
}

// A batter's dismissal, if after `play` they've made all their scores and faced all their balls.
fn Progress.due_dismissal(self, book: Book, play: Play, who: Role) -> Dismissal? {
  counts = if who == :striker { @striker.after_facing(book, play) } else { @non_striker }
  batter = book.batters[counts.batter]
  if counts.strokes < batter.strokes.size { return none }
  if batter.balls is some(balls) and counts.balls < balls { none } else { batter.out }
}

// A bowler's wicket needs a W, and any other exit needs there to be none.
fn allows(mark: Mark, bowler: Size, who: Role, out: Dismissal) -> Bool {
  if not out.how.is_bowlers { return not mark.is_wicket }
  mark.is_wicket
    and who == :striker
    and (out.bowler is none or out.bowler == bowler)
    and (mark.call == :fair or out.how is :stumped | :hit_wicket)
}

fn may_cross(book: Book, how: How) -> Bool {
  match how {
    :run_out | :obstructing => true
    :caught => book.may_cross_on_catch
    :bowled | :lbw | :stumped | :hit_wicket | :retired_out | :retired => false
  }
}
