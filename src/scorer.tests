// A match and its scorer, for tests. It's written from the laws and README.md, and calls
// none of the program's code: it follows the two ends of the pitch, where the program follows the
// striker.

// One ball as it really happened. `call` is "", "wd" or "nb", and `kind` is "bat", "extra", "b" or
// "lb". `is_shown` says that the scorer marks its byes in the bowler's analysis. `partner_how` is
// how the other batter retired, if both left. `award` is any penalty runs.
pub data Ball {
  bowler: Int = 0,
  call: Text = "",
  runs: Int = 0,
  kind: Text = "bat",
  is_shown: Bool = false,
  how: Text = "",
  is_striker_out: Bool = true,
  has_crossed: Bool = false,
  partner_how: Text = "",
  award: Int = 0,
  is_award_shown: Bool = false,
}

// A batter is called by their place in the order, unless they have a `name`. `has_missed_a_ball`
// says that one has been bowled since they retired.
pub data Line {
  name: Text? = none,
  has_missed_a_ball: Bool = false,
  scores: List<Int> = [],
  how: Text = "not out",
  bowler: Int? = none,
  fell_at: Int? = none,
  balls: Int? = 0,
}

pub data Box {
  number: Int?,
  marks: List<Text> = [],
  balls: Int = 0,
  runs: Int = 0,
  wickets: Int = 0,
}

pub data Page {
  batters: List<Line> = [Line {}, Line {}],
  bowlers: List<List<Box>> = [],
  byes: List<Int> = [],
  leg_byes: List<Int> = [],
  penalties: List<Int> = [],
  runs: Int = 0,
  wickets: Int = 0,
  may_cross: Bool = true,
  overs: Int? = none,
  target: Int? = none,
}

pub fn Page.name(self, batter: Int) -> Text { @batters[batter].name else "Batter {batter}" }

// The line that this batter would have if they came back.
pub fn Page.resumed_name(self, batter: Int) -> Text { "{@name(batter)} (resumed)" }

pub fn Page.over_lines(self) -> Int { @bowlers.sum(boxes => boxes.size) }

pub data Match {
  page: Page,
  side: Int,  // how many batters the team has
  ends: [Int; 2] = [0, 1],
  facing: Int = 0,
  over: Int = 1,
  balls: Int = 0,
  is_over_begun: Bool = false,
  last_bowler: Int = -1,
  is_all_out: Bool = false,
}

pub fn is_bowlers(how: Str) -> Bool {
  how is "bowled" | "caught" | "lbw" | "stumped" | "hit wicket"
}

pub fn is_retirement(how: Str) -> Bool { how is "retired" | "retired out" }

pub fn needs_a_live_ball(how: Str) -> Bool { how is "run out" | "obstructing the field" }

pub fn Ball.is_possible(self, may_cross: Bool) -> Bool {
  is_byes = @kind is "b" | "lb"
  if @runs == 0 and @kind != "bat" { return false }
  if @runs > 0 and @call == "wd" and @kind != "extra" { return false }
  if @call == "" and @kind == "extra" { return false }
  if @is_shown and not is_byes { return false }
  if @is_award_shown and @award == 0 { return false }
  if @runs >= 4 and needs_a_live_ball(@how) { return false }
  if @partner_how != "" {
    // Two new batters may take either end.
    if @how == "" or not is_retirement(@partner_how) { return false }
  } else if @has_crossed and @how is not "run out" | "obstructing the field" {
    if @how != "caught" or not may_cross { return false }
  }

  if not is_bowlers(@how) { return true }
  @is_striker_out
    and @runs == 0
    and (@call == "" or (@call == "wd" and @how is "stumped" | "hit wicket"))
}

pub fn Ball.mark(self) -> Text {
  if @is_award_shown { "{@plain_mark()}+p{@award}" } else { @plain_mark() }
}

fn Ball.plain_mark(self) -> Text {
  outcome = if is_bowlers(@how) {
    "W"
  } else if @is_shown {
    "{@kind}{@runs}"
  } else if @runs > 0 and @kind is "bat" | "extra" {
    "{@runs}"
  } else {
    return if @call == "" { "." } else { @call }
  }

  if @call == "" { outcome } else { "{@call}+{outcome}" }
}

pub fn Match.batter(self, is_striker: Bool) -> Int {
  @ends[if is_striker { @facing } else { 1 - @facing }]
}

// Each batter who leaves after the ball, and how.
fn Match.leavers(self, ball: Ball) -> List<(Int, Text)> {
  [
    (@batter(ball.is_striker_out), ball.how),
    (@batter(not ball.is_striker_out), ball.partner_how),
  ].filter(((_, how)) => how != "")
}

// The record that the program should print for one ball, with the score as the bowler runs in.
pub data Row {
  over: Int,
  ball: Int,
  score: Score,
  bowler: Text,
  striker: Text,
  non_striker: Text,
  call: Call,
  bat_runs: Int,
  extras: Extras,
  leavers: List<Leaver>,  // `out`, and then `also_out`
}

pub data Score { runs: Int, wickets: Int }
pub type Call = fair | wide | no_ball
pub data Extras { wides: Int, no_balls: Int, byes: Int, leg_byes: Int, penalties: Int }

// `how` is in the book's words.
pub data Leaver { batter: Text, how: Text }

// The ball's record, with the names that `page` has.
pub fn Match.row(self, ball: Ball, page: Page) -> Row {
  taken = if ball.kind == "extra" { ball.runs } else { 0 }
  Row {
    over: @over,
    ball: @balls + 1,
    score: Score { runs: @page.runs, wickets: @page.wickets },
    bowler: "Bowler {ball.bowler}",
    striker: page.name(@batter(true)),
    non_striker: page.name(@batter(false)),
    call: match ball.call {
      "wd" => :wide
      "nb" => :no_ball
      else => :fair
    },
    bat_runs: if ball.kind == "bat" { ball.runs } else { 0 },
    extras: Extras {
      wides: if ball.call == "wd" { 1 + taken } else { 0 },
      no_balls: if ball.call == "nb" { 1 + taken } else { 0 },
      byes: if ball.kind == "b" { ball.runs } else { 0 },
      leg_byes: if ball.kind == "lb" { ball.runs } else { 0 },
      penalties: ball.award,
    },
    leavers: @leavers(ball)
      .sorted_by(((batter, how)) => (is_retirement(how), batter))
      .map(((batter, how)) => Leaver { batter: page.name(batter), how }),
  }
}

pub fn Match.bowl(edit self, ball: Ball) {
  penalty = Int(ball.call != "")
  @page.runs += penalty + ball.runs + ball.award
  if ball.award > 0 { @page.penalties.push(ball.award) }
  if ball.kind == "b" { @page.byes.push(ball.runs) }
  if ball.kind == "lb" { @page.leg_byes.push(ball.runs) }
  if ball.kind == "bat" and ball.runs > 0 { @page.batters[@batter(true)].scores.push(ball.runs) }
  edit facing = @page.batters[@batter(true)]
  if facing.balls is some(count) and ball.call != "wd" { facing.balls = count + 1 }

  if ball.bowler == @page.bowlers.size { @page.bowlers.push([]) }
  edit boxes = @page.bowlers[ball.bowler]
  if not @is_over_begun or ball.bowler != @last_bowler { boxes.push(Box { number: @over }) }
  edit box = boxes[boxes.size - 1]
  box.marks.push(ball.mark())
  box.balls += 1 - penalty
  box.runs += penalty + if ball.kind is "b" | "lb" { 0 } else { ball.runs }
  box.wickets += Int(is_bowlers(ball.how))

  for edit line in @page.batters { line.has_missed_a_ball = line.how == "retired" }
  leavers = @leavers(ball)
  for _ in 0..ball.runs + Int(ball.has_crossed) { @ends.swap(0, 1) }
  for (victim, how) in leavers { @dismiss(victim, how, ball.bowler) }

  @last_bowler = ball.bowler
  @balls += 1 - penalty
  @is_over_begun = @balls < 6
  if @balls == 6 { (@over, @balls, @facing) = (@over + 1, 0, 1 - @facing) }
}

fn Match.dismiss(edit self, victim: Int, how: Str, bowler: Int) {
  if how != "retired" { @page.wickets += 1 }
  edit line = @page.batters[victim]
  line.how = how
  line.fell_at = @page.runs
  if is_bowlers(how) { line.bowler = bowler }

  @is_all_out = @page.batters.size == @side
  if @is_all_out { return }
  @ends[Int(@ends[1] == victim)] = @page.batters.size
  @page.batters.push(Line {})
}

pub fn Page.text(self) -> Text {
  var text = ""
  for index, line in @batters {
    bowler = if line.bowler is some(number) { "Bowler {number}" } else { "" }
    fall = if line.fell_at is some(score) { " | fell at {score}" } else { "" }
    faced = if line.balls is some(count) { " | {count} balls" } else { "" }
    text.add("batter {@name(index)} | {line.how} | {bowler} | {line.scores.sum()}{fall}{faced}\n")
    for row in line.scores.chunks(40) { text.add("  {spaced(row)}\n") }
  }

  for index, boxes in @bowlers {
    balls = boxes.sum(box => box.balls)
    maidens = boxes.count(box => box.balls == 6 and box.runs == 0)
    text.add("bowler Bowler {index} | {balls / 6}.{balls % 6}-{maidens}")
    text.add("-{boxes.sum(box => box.runs)}-{boxes.sum(box => box.wickets)}\n")
    for box in boxes {
      text.add(
        "  {if box.number is some(number) { "{number}: " } else { "" }}{box.marks.join(" ")}\n"
      )
    }
  }

  text.add("byes {spaced(@byes)}\nleg-byes {spaced(@leg_byes)}\ntotal {@runs}/{@wickets}\n")
  if not @penalties.is_empty() { text.add("penalties {spaced(@penalties)}\n") }
  if not @may_cross { text.add("catches never-cross\n") }
  if @overs is some(overs) { text.add("overs {overs}\n") }
  if @target is some(target) { text.add("target {target}\n") }
  text
}

fn spaced(numbers: [Int]) -> Text { numbers.map(number => "{number}").join(" ") }
