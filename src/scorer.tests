// A made-up match and its scorer, for tests. It's written from the laws and README.md, and calls
// none of the program's code: it follows the two ends of the pitch, where the program follows the
// striker.
import random { Rng }

// One ball as it really happened. `call` is "", "wd" or "nb", and `kind` is "bat", "extra", "b" or
// "lb". `is_shown` says that the scorer marks its byes in the bowler's analysis. `partner_how` is
// how the other batter retired, if both left. `award` is any penalty runs.
pub data Ball {
  bowler: Int = 0,
  call: Text = "",
  runs: Int = 0,
  kind: Text = "bat",
  is_shown: Bool = false,
  how: Text = "",
  is_striker_out: Bool = true,
  has_crossed: Bool = false,
  partner_how: Text = "",
  award: Int = 0,
  is_award_shown: Bool = false,
}

// A batter is called by their place in the order, unless they have a `name`. `has_missed_a_ball`
// says that one has been bowled since they retired.
pub data Line {
  name: Text? = none,
  has_missed_a_ball: Bool = false,
  scores: List<Int> = [],
  how: Text = "not out",
  bowler: Int? = none,
  fell_at: Int? = none,
  balls: Int? = 0,
}

pub data Box {
  number: Int?,
  marks: List<Text> = [],
  balls: Int = 0,
  runs: Int = 0,
  wickets: Int = 0,
}

pub data Page {
  batters: List<Line> = [Line {}, Line {}],
  bowlers: List<List<Box>> = [],
  byes: List<Int> = [],
  leg_byes: List<Int> = [],
  penalties: List<Int> = [],
  runs: Int = 0,
  wickets: Int = 0,
  may_cross: Bool = true,
  overs: Int? = none,
  target: Int? = none,
}

pub fn Page.name(self, batter: Int) -> Text { @batters[batter].name else "Batter {batter}" }

// The line that this batter would have if they came back.
pub fn Page.resumed_name(self, batter: Int) -> Text { "{@name(batter)} (resumed)" }

fn Page.has_resumed(self, batter: Int) -> Bool {
  @batters.any(line => line.name == @resumed_name(batter))
}

pub data Match {
  page: Page,
  side: Int,  // how many batters the team has
  ends: [Int; 2] = [0, 1],
  facing: Int = 0,
  over: Int = 1,
  balls: Int = 0,
  is_over_begun: Bool = false,
  last_bowler: Int = -1,
  is_all_out: Bool = false,
}

fn is_bowlers(how: Str) -> Bool {
  how is "bowled" | "caught" | "lbw" | "stumped" | "hit wicket"
}

pub fn is_retirement(how: Str) -> Bool { how is "retired" | "retired out" }

pub fn needs_a_live_ball(how: Str) -> Bool { how is "run out" | "obstructing the field" }

pub fn Ball.is_possible(self, may_cross: Bool) -> Bool {
  is_byes = @kind is "b" | "lb"
  if @runs == 0 and @kind != "bat" { return false }
  if @runs > 0 and @call == "wd" and @kind != "extra" { return false }
  if @call == "" and @kind == "extra" { return false }
  if @is_shown and not is_byes { return false }
  if @is_award_shown and @award == 0 { return false }
  if @runs >= 4 and needs_a_live_ball(@how) { return false }
  if @partner_how != "" {
    // Two new batters may take either end.
    if @how == "" or not is_retirement(@partner_how) { return false }
  } else if @has_crossed and @how is not "run out" | "obstructing the field" {
    if @how != "caught" or not may_cross { return false }
  }

  if not is_bowlers(@how) { return true }
  @is_striker_out
    and @runs == 0
    and (@call == "" or (@call == "wd" and @how is "stumped" | "hit wicket"))
}

pub fn Ball.mark(self) -> Text {
  if @is_award_shown { "{@plain_mark()}+p{@award}" } else { @plain_mark() }
}

fn Ball.plain_mark(self) -> Text {
  outcome = if is_bowlers(@how) {
    "W"
  } else if @is_shown {
    "{@kind}{@runs}"
  } else if @runs > 0 and @kind is "bat" | "extra" {
    "{@runs}"
  } else {
    return if @call == "" { "." } else { @call }
  }

  if @call == "" { outcome } else { "{@call}+{outcome}" }
}

pub fn Match.batter(self, is_striker: Bool) -> Int {
  @ends[if is_striker { @facing } else { 1 - @facing }]
}

// Each batter who leaves after the ball, and how.
fn Match.leavers(self, ball: Ball) -> List<(Int, Text)> {
  [
    (@batter(ball.is_striker_out), ball.how),
    (@batter(not ball.is_striker_out), ball.partner_how),
  ].filter(((_, how)) => how != "")
}

// The values of the ball's record, in the order of its fields, with the names that `page` has.
pub fn Match.row(self, ball: Ball, page: Page) -> List<Text> {
  taken = if ball.kind == "extra" { ball.runs } else { 0 }
  extras = [
    if ball.call == "wd" { 1 + taken } else { 0 },
    if ball.call == "nb" { 1 + taken } else { 0 },
    if ball.kind == "b" { ball.runs } else { 0 },
    if ball.kind == "lb" { ball.runs } else { 0 },
    ball.award,
  ]
  [
    "{@over}",
    "{@balls + 1}",
    "{@page.runs}/{@page.wickets}",
    "Bowler {ball.bowler}",
    page.name(@batter(true)),
    page.name(@batter(false)),
    match ball.call {
      "wd" => "wide"
      "nb" => "no_ball"
      else => "fair"
    },
    "{if ball.kind == "bat" { ball.runs } else { 0 }}",
    "{extras}",
    @leavers(ball)
      .sorted_by(((batter, how)) => (is_retirement(how), batter))
      .map(((batter, how)) => "{page.name(batter)} {how}")
      .join(" and "),
  ]
}

pub fn Match.bowl(edit self, ball: Ball) {
  penalty = Int(ball.call != "")
  @page.runs += penalty + ball.runs + ball.award
  if ball.award > 0 { @page.penalties.push(ball.award) }
  if ball.kind == "b" { @page.byes.push(ball.runs) }
  if ball.kind == "lb" { @page.leg_byes.push(ball.runs) }
  if ball.kind == "bat" and ball.runs > 0 { @page.batters[@batter(true)].scores.push(ball.runs) }
  edit facing = @page.batters[@batter(true)]
  if facing.balls is some(count) and ball.call != "wd" { facing.balls = count + 1 }

  if ball.bowler == @page.bowlers.size { @page.bowlers.push([]) }
  edit boxes = @page.bowlers[ball.bowler]
  if not @is_over_begun or ball.bowler != @last_bowler { boxes.push(Box { number: @over }) }
  edit box = boxes[boxes.size - 1]
  box.marks.push(ball.mark())
  box.balls += 1 - penalty
  box.runs += penalty + if ball.kind is "b" | "lb" { 0 } else { ball.runs }
  box.wickets += Int(is_bowlers(ball.how))

  for edit line in @page.batters { line.has_missed_a_ball = line.how == "retired" }
  leavers = @leavers(ball)
  for _ in 0..ball.runs + Int(ball.has_crossed) { @ends.swap(0, 1) }
  for (victim, how) in leavers { @dismiss(victim, how, ball.bowler) }

  @last_bowler = ball.bowler
  @balls += 1 - penalty
  @is_over_begun = @balls < 6
  if @balls == 6 { (@over, @balls, @facing) = (@over + 1, 0, 1 - @facing) }
}

fn Match.dismiss(edit self, victim: Int, how: Str, bowler: Int) {
  if how != "retired" { @page.wickets += 1 }
  edit line = @page.batters[victim]
  line.how = how
  line.fell_at = @page.runs
  if is_bowlers(how) { line.bowler = bowler }

  @is_all_out = @page.batters.size == @side
  if @is_all_out { return }
  @ends[Int(@ends[1] == victim)] = @page.batters.size
  @page.batters.push(Line {})
}

pub fn Page.text(self) -> Text {
  var text = ""
  for index, line in @batters {
    bowler = if line.bowler is some(number) { "Bowler {number}" } else { "" }
    fall = if line.fell_at is some(score) { " | fell at {score}" } else { "" }
    faced = if line.balls is some(count) { " | {count} balls" } else { "" }
    text.add("batter {@name(index)} | {line.how} | {bowler} | {line.scores.sum()}{fall}{faced}\n")
    for row in line.scores.chunks(40) { text.add("  {spaced(row)}\n") }
  }

  for index, boxes in @bowlers {
    balls = boxes.sum(box => box.balls)
    maidens = boxes.count(box => box.balls == 6 and box.runs == 0)
    text.add("bowler Bowler {index} | {balls / 6}.{balls % 6}-{maidens}")
    text.add("-{boxes.sum(box => box.runs)}-{boxes.sum(box => box.wickets)}\n")
    for box in boxes {
      text.add(
        "  {if box.number is some(number) { "{number}: " } else { "" }}{box.marks.join(" ")}\n"
      )
    }
  }

  text.add("byes {spaced(@byes)}\nleg-byes {spaced(@leg_byes)}\ntotal {@runs}/{@wickets}\n")
  if not @penalties.is_empty() { text.add("penalties {spaced(@penalties)}\n") }
  if not @may_cross { text.add("catches never-cross\n") }
  if @overs is some(overs) { text.add("overs {overs}\n") }
  if @target is some(target) { text.add("target {target}\n") }
  text
}

fn spaced(numbers: [Int]) -> Text { numbers.map(number => "{number}").join(" ") }

// The odds are one in so many balls. `together` is the odds that the other batter retires as one
// leaves, and `award` the odds of penalty runs, if those ever happen. `counted` is the probability
// that a batter's balls faced are written down, if any are. Half the batters leave in the
// `usual_how`, if there is one. If an over is under way after `taken_off` deliveries, a new bowler
// finishes it. `resumes` is the probability that a batter who can come back does so at each chance.
pub data Conditions {
  deliveries: Int,
  side: Int,
  bowlers: Int,
  dots: F64,
  wicket: Int,
  extra: Int,
  together: Int? = none,
  award: Int? = none,
  counted: F64? = none,
  usual_how: Text? = none,
  taken_off: Int? = none,
  resumes: F64? = none,
}

// A finished innings, and the true record of each ball.
pub data Played { page: Page, rows: List<List<Text>> }

const hows: List<Text> = [
  "bowled",
  "caught",
  "caught",
  "caught",
  "caught",
  "lbw",
  "stumped",
  "hit wicket",
  "run out",
  "run out",
  "obstructing the field",
  "retired",
  "retired out",
]

fn random_ball(edit rng: Rng, conditions: Conditions) -> Ball {
  var ball = Ball {}
  if not rng.chance(conditions.dots) {
    ball.runs = [1, 1, 1, 1, 1, 1, 2, 2, 3, 4, 4, 6][rng.below(12)]
  }

  if rng.below(conditions.extra) == 0 {
    ball.call = if rng.chance(0.5) { "wd" } else { "nb" }
  }

  if rng.below(conditions.extra) == 0 {
    ball.kind = ["extra", "b", "lb"][rng.below(3)]
    ball.runs = [1, 1, 2, 4][rng.below(4)]
    ball.is_shown = rng.chance(0.2)
  }

  if rng.below(conditions.wicket) == 0 {
    ball.how = hows[rng.below(hows.size)]
    if conditions.usual_how is some(how) and rng.chance(0.5) { ball.how = how }
    ball.is_striker_out = rng.chance(0.8)
    ball.has_crossed = rng.chance(0.3)
    if conditions.together is some(odds) and rng.below(odds) == 0 {
      ball.partner_how = if rng.chance(0.5) { "retired" } else { "retired out" }
    }
  }

  // An award is nearly always five, but a book may list any number, and then their order matters.
  if conditions.award is some(odds) and rng.below(odds) == 0 {
    ball.award = [5, 5, 5, 10, 1][rng.below(5)]
    ball.is_award_shown = rng.chance(0.5)
  }

  ball
}

pub fn play(edit rng: Rng, conditions: Conditions) -> Played {
  var game = Match { page: Page { may_cross: rng.chance(0.7) }, side: conditions.side }
  var rows = List<List<Text>>(), attack = [0, 1]
  while rows.size < conditions.deliveries and not game.is_all_out {
    if not game.is_over_begun and game.over > 2 and rng.chance(0.3) {
      change = rng.below(min(game.page.bowlers.size + 1, conditions.bowlers))
      if change != game.last_bowler { attack[game.facing] = change }
    }

    if game.is_over_begun and rows.size == conditions.taken_off {
      attack[game.facing] = game.page.bowlers.size
    }

    ball = Ball { ..random_ball(edit rng, conditions), bowler: attack[game.facing] }
    if not ball.is_possible(game.page.may_cross) { continue }
    rows.push(game.row(ball, game.page))
    newcomer = game.page.batters.size
    game.bowl(ball)
    if conditions.resumes is some(probability) {
      for line in newcomer..game.page.batters.size { game.page.recall(line, edit rng, probability) }
    }
  }

  for edit line in game.page.batters {
    if not (conditions.counted is some(probability) and rng.chance(probability)) {
      line.balls = none
    }
  }

  Played { page: game.page, rows }
}

// May give a new batter's line to one who retired, and has been away for a ball.
fn Page.recall(edit self, line: Int, edit rng: Rng, probability: F64) {
  for batter in 0..line {
    if @batters[batter].has_missed_a_ball and not @has_resumed(batter) and rng.chance(probability) {
      @batters[line].name = @resumed_name(batter)
      return
    }
  }
}

pub fn Page.over_lines(self) -> Int { @bowlers.sum(boxes => boxes.size) }

// Rubs out each of the things that a book may omit, with the given probability. A last over with no
// valid ball needs its number.
pub fn Page.forget(edit self, edit rng: Rng, probability: F64) {
  for edit line in @batters {
    if rng.chance(probability) { line.fell_at = none }
    if rng.chance(probability / 2.0) { line.bowler = none }
  }

  last = @over_lines()
  for edit boxes in @bowlers {
    for edit box in boxes {
      if rng.chance(probability) and (box.balls > 0 or box.number != last) { box.number = none }
    }
  }
}

// Puts a ball down to the wrong batter. The page may still fit, though with other sequences.
pub fn Page.miscount(edit self, edit rng: Rng) {
  for change in [1, -1] {
    edit line = @batters[rng.below(@batters.size)]
    line.balls = line.balls.map(count => max(count + change, 0))
  }
}

// Says that any one line is any batter coming back, however and whenever they left. If that's the
// batter's own line, nobody has their name any more.
pub fn Page.misname(edit self, edit rng: Rng) {
  (batter, line) = (rng.below(@batters.size), rng.below(@batters.size))
  if not @has_resumed(batter) { @batters[line].name = @resumed_name(batter) }
}

// Gives the innings a target and a last over that are near its end. Some then play on too long.
pub fn Page.make_chase(edit self, edit rng: Rng) {
  @target = max(1, @runs + [1, 0, 0, 0, -1, -3][rng.below(6)])
  @overs = max(1, @over_lines() + [2, 0, 0, 0, 0, -1][rng.below(6)])
}
