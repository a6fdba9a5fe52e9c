// How a delivery moves an innings on. Nothing here knows about scorebooks. A batter is a place in
// the batting order, and a bowler is a place in the list of bowlers. Both count from 0.
import json { Json }

pub const balls_per_over = 6

// A book doesn't say which fours were all run, so this many runs or more count as a boundary.
pub const boundary = 4

pub type Runs = Int where 0 <= it <= 4_294_967_295

// The umpire's call. Only a fair delivery counts toward the over.
pub table Call | penalty: Runs {
  fair         | 0
  wide         | 1
  no_ball      | 1
}

// Where the runs from a delivery go. `call` adds them to the wide or the no-ball.
pub type Credit = bat | call | byes | leg_byes

// The ways that a batter's innings can end. `is_bowlers` says that the bowler takes the wicket.
pub table How | words: Str              | is_wicket: Bool | is_bowlers: Bool {
  bowled      | "bowled"                | true            | true
  caught      | "caught"                | true            | true
  lbw         | "lbw"                   | true            | true
  stumped     | "stumped"               | true            | true
  hit_wicket  | "hit wicket"            | true            | true
  run_out     | "run out"               | true            | false
  obstructing | "obstructing the field" | true            | false
  retired_out | "retired out"           | true            | false
  retired     | "retired"               | false           | false
}

pub fn How.is_retirement(self) -> Bool { self is :retired | :retired_out }

// Whether it happens as the runs are taken, which rules out a boundary and the winning ball.
pub fn How.needs_a_live_ball(self) -> Bool { self is :run_out | :obstructing }

// The batters' roles as the ball is bowled.
pub type Role = striker | non_striker

pub fn Role.other(self) -> Role {
  if self == :striker { :non_striker } else { :striker }
}

// `has_crossed` says that the new batter goes to the other end, as when the batters had passed each
// other on a run that didn't count. `partner` is how the other batter retired, if both leave. The
// second new batter then takes the end that's left.
pub data Exit { who: Role, how: How, has_crossed: Bool = false, partner: How? = none }

// What happens on one delivery. `runs` leaves out the penalty for a wide or a no-ball. `award` is
// any penalty runs, which nobody runs, and which go to the team alone.
pub data Play {
  bowler: Size,
  call: Call = :fair,
  runs: Runs = 0,
  credit: Credit = :bat,
  award: Runs = 0,
  exit: Exit? = none,
}

pub fn Play.runs_for(self, credit: Credit) -> Runs {
  if @credit == credit { @runs } else { 0 }
}

pub fn Play.team_runs(self) -> Int { @call.penalty + @runs + @award }

// Byes, leg byes and penalty runs aren't charged to the bowler.
pub fn Play.runs_conceded(self) -> Int { @call.penalty + @runs_for(:bat) + @runs_for(:call) }

pub data Extras { wides: Int, no_balls: Int, byes: Int, leg_byes: Int, penalties: Int = 0 }

Extras is Json { omits_defaults = true }  // Only a delivery with an award has `penalties`.

pub fn Play.extras(self) -> Extras {
  from_call = @call.penalty + @runs_for(:call)
  Extras {
    wides: if @call == :wide { from_call } else { 0 },
    no_balls: if @call == :no_ball { from_call } else { 0 },
    byes: @runs_for(:byes),
    leg_byes: @runs_for(:leg_byes),
    penalties: @award,
  }
}

pub fn Play.wickets(self) -> Int {
  exit = @exit else return 0
  Int(exit.how.is_wicket) + Int(exit.partner is some(how) and how.is_wicket)
}

// The state of the innings between two deliveries.
pub data Situation {
  valid_balls: Size = 0,
  runs: Int = 0,
  wickets: Int = 0,
  striker: Size = 0,
  non_striker: Size = 1,
} where striker != non_striker

// The over that the next delivery belongs to, and its place in that over. Both count from 1.
pub fn Situation.over(self) -> Int { @valid_balls / balls_per_over + 1 }
pub fn Situation.ball(self) -> Int { @valid_balls % balls_per_over + 1 }

pub fn Situation.batter(self, role: Role) -> Size {
  match role {
    :striker => @striker
    :non_striker => @non_striker
  }
}

// Batters come in in order, so the latest to arrive is always one of the two at the crease.
pub fn Situation.next_batter(self) -> Size { max(@striker, @non_striker) + 1 }

pub fn Situation.after(self, play: Play) -> Situation {
  claim result.valid_balls == @valid_balls + Int(play.call == :fair)
  claim takes_the_right_ends(self, play, result)

  var striker = @striker, non_striker = @non_striker
  if play.exit is some(exit) {
    partner = if exit.partner is none { @batter(exit.who.other()) } else { @next_batter() + 1 }
    match exit.who {
      :striker => (striker, non_striker) = (@next_batter(), partner)
      :non_striker => (striker, non_striker) = (partner, @next_batter())
    }

    if exit.has_crossed { swap(edit striker, edit non_striker) }
  }

  if play.runs % 2 == 1 { swap(edit striker, edit non_striker) }

  is_valid = play.call == :fair
  if is_valid and @ball() == balls_per_over { swap(edit striker, edit non_striker) }

  Situation {
    valid_balls: @valid_balls + Int(is_valid),
    runs: @runs + play.team_runs(),
    wickets: @wickets + play.wickets(),
    striker,
    non_striker,
  }
}

// Who is at which end after a ball. Odd runs pass the strike to the other batter, and so do the
// sixth valid ball and a crossing. Any two of those cancel out. The next batter in the order takes
// the place of one who leaves. The other stays in, or else gives way to the batter after that.
pub spec fn takes_the_right_ends(before: Situation, play: Play, next: Situation) -> Bool {
  newcomer = max(before.striker, before.non_striker) + 1
  second: Int? = if play.exit?.partner is none { none } else { newcomer + 1 }
  facing = if play.exit?.who == :striker { newcomer } else { second else before.striker }
  partner = if play.exit?.who == :non_striker { newcomer } else { second else before.non_striker }
  ends_over = play.call == :fair and before.valid_balls % 6 == 5
  has_crossed = play.exit is some(exit) and exit.has_crossed
  if (play.runs + Int(ends_over) + Int(has_crossed)) % 2 == 1 {
    next.striker == partner and next.non_striker == facing
  } else {
    next.striker == facing and next.non_striker == partner
  }
}

pub data Delivery { before: Situation, play: Play }

// The batter whose innings ended on this delivery.
pub fn Delivery.departed(self) -> Size? { @before.batter((try @play.exit).who) }

// The other batter, if both innings ended.
pub fn Delivery.also_departed(self) -> Size? {
  exit = try @play.exit
  if exit.partner is none { none } else { @before.batter(exit.who.other()) }
}

pub fn Delivery.sees_off(self, batter: Int) -> Bool {
  @departed() == batter or @also_departed() == batter
}

// A sequence of deliveries. It can only grow by `bowl`, so any Innings obeys these claims.
pub type Innings {
  pub readonly deliveries: List<Delivery> = [],
  pub readonly now: Situation = Situation {},
}
  // A batter who has left is never at the crease again, at either end.
  claim every later in 0..@deliveries.size {
    every earlier in 0..later {
      leavers_are_gone(@deliveries[earlier], @deliveries[later].before)
    }
  }
  claim every delivery in @deliveries { leavers_are_gone(delivery, @now) }

  // Nobody else is lost: a batter who has come in is at the crease, or left on some delivery.
  claim every batter in 0..max(@now.striker, @now.non_striker) {
    if has_left(batter, @now) {
      any delivery in @deliveries { delivery.sees_off(batter) }
    }
  }

  // The first batter faces the first ball, and each ball leaves the ends as the next one has them.
  claim (if @deliveries.is_empty() { @now } else { @deliveries[0].before }) == Situation {}
  claim every at, delivery in @deliveries {
    next = if at + 1 < @deliveries.size { @deliveries[at + 1].before } else { @now }
    takes_the_right_ends(delivery.before, delivery.play, next)
  }

  // Only fair deliveries count toward the six.
  claim every at, delivery in @deliveries {
    delivery.before.valid_balls == @deliveries[..at].count(each => each.play.call == :fair)
  }
  claim @now.valid_balls == @deliveries.count(each => each.play.call == :fair)

  // The score is that of the deliveries so far.
  claim every at, delivery in @deliveries { is_score_of(delivery.before, @deliveries[..at]) }
  claim is_score_of(@now, @deliveries)

  // One bowler bowls the whole of an over, and another bowls the next.
  claim every later in 0..@deliveries.size {
    every earlier in 0..later { bowlers_take_turns(@deliveries[earlier], @deliveries[later]) }
  }

pub spec fn is_score_of(situation: Situation, deliveries: [Delivery]) -> Bool {
  situation.runs == deliveries.sum(each => each.play.team_runs())
    and situation.wickets == deliveries.sum(each => each.play.wickets())
}

pub spec fn bowlers_take_turns(earlier: Delivery, later: Delivery) -> Bool {
  match later.before.over() - earlier.before.over() {
    0 => later.play.bowler == earlier.play.bowler
    1 => later.play.bowler != earlier.play.bowler
    else => later.before.over() > earlier.before.over()
  }
}

spec fn leavers_are_gone(delivery: Delivery, later: Situation) -> Bool {
  (if delivery.departed() is some(gone) { has_left(gone, later) })
    and (if delivery.also_departed() is some(gone) { has_left(gone, later) })
}

spec fn has_left(batter: Int, situation: Situation) -> Bool {
  batter != situation.striker
    and batter != situation.non_striker
    and batter < max(situation.striker, situation.non_striker)
}

pub fn Innings.new() -> Innings { Innings {} }

pub fn Innings.may_bowl(self, bowler: Size) -> Bool {
  last = @deliveries.last() else return true
  (bowler == last.play.bowler) == (@now.over() == last.before.over())
}

pub fn Innings.bowl(edit self, play: Play) {
  require @may_bowl(play.bowler)
  claim @deliveries == old @deliveries + [Delivery { before: old @now, play }]
  claim @now == (old @now).after(play)

  next = @now.after(play)
  @deliveries.push(Delivery { before: @now, play })
  @now = next
}

// An award adds to the team's runs, and leaves the ends, the over and the wickets as they would be.
pub proof fn an_award_only_adds_to_the_score(
  before: Situation,
  play: Play,
  awarded: Situation,
  plain: Situation,
) {
  require awarded == before.after(play), plain == before.after(Play { ..play, award: 0 })
  claim awarded.runs == plain.runs + play.award
  claim Situation { ..awarded, runs: plain.runs } == plain
}

// A wide or a no-ball is bowled again as the same ball of the same over, whatever else happens on
// it. A fair ball moves on by exactly one, and an over has six.
pub proof fn only_fair_balls_advance_the_over(before: Situation, play: Play, next: Situation) {
  require next == before.after(play)
  claim if play.call != :fair {
    next.over() == before.over() and next.ball() == before.ball()
  } else if before.ball() == 6 {
    next.over() == before.over() + 1 and next.ball() == 1
  } else {
    next.over() == before.over() and next.ball() == before.ball() + 1
  }
}
