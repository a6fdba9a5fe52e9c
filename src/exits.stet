// Who can leave after a ball, and which ends the new batters can take.
part of progress

// Passes `visit` each way for `play` to end, with nobody, one batter or both leaving.
fn Progress.each_exit(
  self,
  book: Book,
  ledger: Ledger,
  tallies: Tallies,
  mark: Mark,
  play: Play,
  visit: fn(Play, Tallies),
) {
  if not mark.is_wicket { visit(play, tallies) }
  for who in Role.all {
    out = @due_dismissal(book, play, who) else continue
    if not allows(mark, play.bowler, who, out) { continue }
    if not @may_come_in(book, @next_batter()) { continue }

    var able = @on_score(ledger, tallies, play, out)
    if out.how.needs_a_live_ball() { @keep_live(book, ledger, play, edit able) }
    if able.is_empty() { continue }

    exit = Exit { who, how: out.how }
    each_crossing(book, play, exit, able, visit)

    partner = @leaving_partner(book, play, exit) else continue
    both_able = @on_score(ledger, able, play, partner)
    each_crossing(book, play, Exit { ..exit, partner: partner.how }, both_able, visit)
  }
}

// A batter's dismissal, if after `play` they've made all their scores and faced all their balls.
fn Progress.due_dismissal(self, book: Book, play: Play, who: Role) -> Dismissal? {
  counts = if who == :striker { @striker.after_facing(book, play) } else { @non_striker }
  batter = book.batters[counts.batter]
  if counts.strokes < batter.strokes.size { return none }
  if batter.balls is some(balls) and counts.balls < balls { none } else { batter.out }
}

// A bowler's wicket needs a W, and any other exit needs there to be none.
fn allows(mark: Mark, bowler: Size, who: Role, out: Dismissal) -> Bool {
  if not out.how.is_bowlers { return not mark.is_wicket }
  mark.is_wicket
    and who == :striker
    and (out.bowler is none or out.bowler == bowler)
    and (mark.call == :fair or out.how is :stumped | :hit_wicket)
}

// Whether a batter may come in after this ball. One who resumes has to have been away for it. The
// audit has checked that their first line says `retired`, and is early enough to have come in.
fn Progress.may_come_in(self, book: Book, batter: Size) -> Bool {
  first = book.first_line_of(batter) else return true
  @at_crease(first) is none
}

// Those of `tallies` with which `play` brings the score to the one that the batter left on.
fn Progress.on_score(
  self,
  ledger: Ledger,
  tallies: Tallies,
  play: Play,
  out: Dismissal,
) -> Tallies {
  fall = out.fell_at else return tallies
  tally_sets.only(tallies, tally => @score(ledger, tally) + play.team_runs() == fall)
}

// Leaves those of `tallies` with which `play` is neither a boundary nor the winning ball.
fn Progress.keep_live(self, book: Book, ledger: Ledger, play: Play, edit tallies: Tallies) {
  if play.runs >= cricket.boundary {
    tallies.clear()
  } else if @target_in_reach(book, ledger, more: play.team_runs()) is some(target) {
    tallies = tally_sets.only(tallies, tally => @score(ledger, tally) + play.team_runs() < target)
  }
}

// The other batter's retirement, if it can come on the same ball as `exit`. If both retire, the
// exit is that of the earlier in the batting order, so that there's just one way to say so.
fn Progress.leaving_partner(self, book: Book, play: Play, exit: Exit) -> Dismissal? {
  partner = try @due_dismissal(book, play, exit.who.other())
  if not partner.how.is_retirement() { return none }
  is_later = @in_role(exit.who).batter > @in_role(exit.who.other()).batter
  if exit.how.is_retirement() and is_later { return none }
  if @may_come_in(book, @next_batter() + 1) { partner } else { none }
}

// Passes `visit` the play with `exit`, first uncrossed, and then crossed if it can be. As a plain
// call, this would slow a search that has many run outs.
inline fn each_crossing(
  book: Book,
  play: Play,
  exit: Exit,
  tallies: Tallies,
  visit: fn(Play, Tallies),
) {
  visit(Play { ..play, exit }, tallies)
  if may_cross(book, exit) {
    visit(Play { ..play, exit: Exit { ..exit, has_crossed: true } }, tallies)
  }
}

fn may_cross(book: Book, exit: Exit) -> Bool {
  if exit.partner is not none { return true }  // Two new batters may take either end.
  match exit.how {
    :run_out | :obstructing => true
    :caught => book.may_cross_on_catch
    :bowled | :lbw | :stumped | :hit_wicket | :retired_out | :retired => false
  }
}
