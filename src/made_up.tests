// Makes up innings at random for the scorer to write down, and slips to copy them with. Like the
// scorer, it calls none of the program's code.
import random { Rng }
import ./scorer { Ball, Match, Page, Row }

// How an innings goes. A number of odds means one time in so many, and none means never.
pub data Conditions {
  deliveries: Int,  // unless the side is all out sooner
  side: Int = 11,
  bowlers: Int,
  dots: F64,                // the probability that a ball isn't scored from
  wicket: Int,              // the odds that a batter leaves on a ball
  extra: Int,               // the odds of a wide or a no-ball, and also of byes or the like
  together: Int? = none,    // the odds that the other batter retires as one leaves
  award: Int? = none,       // the odds of penalty runs on a ball
  counted: F64? = none,     // the probability that a batter's balls faced are written down
  usual_how: Text? = none,  // how half the batters leave
  taken_off: Int? = none,   // after so many deliveries, a new bowler finishes the over
  resumes: F64? = none,     // the probability that a retired batter comes back, at each chance
}

// These are small enough for the model that lists every sequence.
pub const few_balls = Conditions {
  deliveries: 8,
  side: 4,
  bowlers: 2,
  dots: 0.5,
  wicket: 4,
  extra: 4,
}

pub const five_overs = Conditions { ..few_balls, deliveries: 32, bowlers: 4, wicket: 15, extra: 30 }
pub const scrappy_over = Conditions { ..few_balls, deliveries: 5, dots: 0.6, extra: 3 }

pub const comebacks = Conditions {
  ..few_balls,
  dots: 0.4,
  together: 4,
  usual_how: "retired",
  resumes: 0.7,
}

// These have a whole side.
pub const ten_overs = Conditions { deliveries: 60, bowlers: 4, dots: 0.6, wicket: 10, extra: 10 }
pub const twelve_overs = Conditions { ..ten_overs, deliveries: 80, dots: 0.45 }
pub const collapse = Conditions { ..ten_overs, dots: 0.5, wicket: 4, extra: 6 }
pub const eventful = Conditions { ..ten_overs, dots: 0.4, wicket: 8, together: 3, award: 30 }
pub const quiet = Conditions { deliveries: 50, bowlers: 4, dots: 0.9, wicket: 15, extra: 15 }
pub const full_of_byes = Conditions { deliveries: 110, bowlers: 3, dots: 0.1, wicket: 30, extra: 2 }

pub const twenty_overs = Conditions {
  deliveries: 125,
  bowlers: 6,
  dots: 0.35,
  wicket: 12,
  extra: 15,
}

pub const fifty_overs = Conditions {
  deliveries: 310,
  bowlers: 6,
  dots: 0.55,
  wicket: 25,
  extra: 35,
}

pub const hundred_overs = Conditions {
  deliveries: 620,
  bowlers: 6,
  dots: 0.7,
  wicket: 50,
  extra: 60,
}

// A finished innings, and the true record of each ball.
pub data Played { page: Page, rows: List<Row> }

const hows: List<Text> = [
  "bowled",
  "caught",
  "caught",
  "caught",
  "caught",
  "lbw",
  "stumped",
  "hit wicket",
  "run out",
  "run out",
  "obstructing the field",
  "retired",
  "retired out",
]

fn random_ball(edit rng: Rng, conditions: Conditions) -> Ball {
  var ball = Ball {}
  if not rng.chance(conditions.dots) {
    ball.runs = [1, 1, 1, 1, 1, 1, 2, 2, 3, 4, 4, 6][rng.below(12)]
  }

  if rng.below(conditions.extra) == 0 {
    ball.call = if rng.chance(0.5) { "wd" } else { "nb" }
  }

  if rng.below(conditions.extra) == 0 {
    ball.kind = ["extra", "b", "lb"][rng.below(3)]
    ball.runs = [1, 1, 2, 4][rng.below(4)]
    ball.is_shown = rng.chance(0.2)
  }

  if rng.below(conditions.wicket) == 0 {
    ball.how = hows[rng.below(hows.size)]
    if conditions.usual_how is some(how) and rng.chance(0.5) { ball.how = how }
    ball.is_striker_out = rng.chance(0.8)
    ball.has_crossed = rng.chance(0.3)
    if conditions.together is some(odds) and rng.below(odds) == 0 {
      ball.partner_how = if rng.chance(0.5) { "retired" } else { "retired out" }
    }
  }

  // An award is nearly always five, but a book may list any number, and then their order matters.
  if conditions.award is some(odds) and rng.below(odds) == 0 {
    ball.award = [5, 5, 5, 10, 1][rng.below(5)]
    ball.is_award_shown = rng.chance(0.5)
  }

  ball
}

pub fn play(edit rng: Rng, conditions: Conditions) -> Played {
  var game = Match { page: Page { may_cross: rng.chance(0.7) }, side: conditions.side }
  var rows = List<Row>(), attack = [0, 1]
  while rows.size < conditions.deliveries and not game.is_all_out {
    if not game.is_over_begun and game.over > 2 and rng.chance(0.3) {
      change = rng.below(min(game.page.bowlers.size + 1, conditions.bowlers))
      if change != game.last_bowler { attack[game.facing] = change }
    }

    if game.is_over_begun and rows.size == conditions.taken_off {
      attack[game.facing] = game.page.bowlers.size
    }

    ball = Ball { ..random_ball(edit rng, conditions), bowler: attack[game.facing] }
    if not ball.is_possible(game.page.may_cross) { continue }
    rows.push(game.row(ball, game.page))
    newcomer = game.page.batters.size
    game.bowl(ball)
    if conditions.resumes is some(probability) {
      for line in newcomer..game.page.batters.size {
        recall(edit game.page, line, edit rng, probability)
      }
    }
  }

  for edit line in game.page.batters {
    if not (conditions.counted is some(probability) and rng.chance(probability)) {
      line.balls = none
    }
  }

  Played { page: game.page, rows }
}

fn has_resumed(page: Page, batter: Int) -> Bool {
  page.batters.any(line => line.name == page.resumed_name(batter))
}

// May give a new batter's line to one who retired, and has been away for a ball.
fn recall(edit page: Page, line: Int, edit rng: Rng, probability: F64) {
  for batter in 0..line {
    if page.batters[batter].has_missed_a_ball
        and not has_resumed(page, batter)
        and rng.chance(probability) {
      page.batters[line].name = page.resumed_name(batter)
      return
    }
  }
}

// Rubs out each of the things that a book may omit, with the given probability. A last over with no
// valid ball needs its number.
pub fn forget(edit page: Page, edit rng: Rng, probability: F64) {
  for edit line in page.batters {
    if rng.chance(probability) { line.fell_at = none }
    if rng.chance(probability / 2.0) { line.bowler = none }
  }

  last = page.over_lines()
  for edit boxes in page.bowlers {
    for edit box in boxes {
      if rng.chance(probability) and (box.balls > 0 or box.number != last) { box.number = none }
    }
  }
}

// Plays an innings, and rubs out each thing that its book may omit with the probability
// `forgotten`.
pub fn innings(edit rng: Rng, conditions: Conditions, forgotten: F64) -> Played {
  var played = play(edit rng, conditions)
  forget(edit played.page, edit rng, forgotten)
  played
}

// Gives the innings a target and a last over that are near its end. Some then play on too long.
pub fn make_chase(edit page: Page, edit rng: Rng) {
  page.target = max(1, page.runs + [1, 0, 0, 0, -1, -3][rng.below(6)])
  page.overs = max(1, page.over_lines() + [2, 0, 0, 0, 0, -1][rng.below(6)])
}

pub type Slip = miscopy | miscount | misname

pub fn make_slip(edit page: Page, edit rng: Rng, slip: Slip) {
  match slip {
    :miscopy => miscopy(edit page, edit rng)
    :miscount => miscount(edit page, edit rng)
    :misname => misname(edit page, edit rng)
  }
}

// Makes a slip that leaves the sums right, so that only the search can tell whether the page fits.
fn miscopy(edit page: Page, edit rng: Rng) {
  edit line = page.batters[rng.below(page.batters.size)]
  match rng.below(6) {
    0 => rng.shuffle(edit line.scores)
    1 => if line.how != "not out" { line.fell_at = rng.below(page.runs + 1) }
    2 => rng.shuffle(edit page.leg_byes)
    3 => rng.shuffle(edit page.batters)
    4 => rng.shuffle(edit page.bowlers[rng.below(page.bowlers.size)])
    else => page.may_cross = not page.may_cross
  }

  if page.penalties.size > 1 and rng.chance(0.5) { rng.shuffle(edit page.penalties) }
}

// Puts a ball down to the wrong batter. The page may still fit, though with other sequences.
fn miscount(edit page: Page, edit rng: Rng) {
  for change in [1, -1] {
    edit line = page.batters[rng.below(page.batters.size)]
    line.balls = line.balls.map(count => max(count + change, 0))
  }
}

// Says that any one line is any batter coming back, however and whenever they left. If that's the
// batter's own line, nobody has their name any more.
fn misname(edit page: Page, edit rng: Rng) {
  (batter, line) = (rng.below(page.batters.size), rng.below(page.batters.size))
  if not has_resumed(page, batter) { page.batters[line].name = page.resumed_name(batter) }
}
