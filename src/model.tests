// A slow, plain model of the search. It plays every possible match, and keeps those for which the
// scorer would have written the given page. It calls none of the program's code.
import ./scorer { Ball, Match, Page, Row }

// The records of each fitting sequence.
pub fn all_fits(given: Page) -> List<List<Row>> {
  var fits = List<List<Row>>(), rows = List<Row>()
  game = Match { page: Page { may_cross: given.may_cross }, side: given.batters.size }
  play_on(given, balls_by_mark(given), game, edit rows, edit fits)
  fits
}

fn play_on(
  given: Page,
  by_mark: Map<Text, List<Ball>>,
  game: Match,
  edit rows: List<Row>,
  edit fits: List<List<Row>>,
) {
  if not is_start_of(given, game.page) { return }
  if is_all_of(given, game.page) { fits.push(rows) }
  for ball in next_balls(given, by_mark, game) {
    var next = game
    next.bowl(ball)
    rows.push(game.row(ball, given))
    play_on(given, by_mark, next, edit rows, edit fits)
    _ = rows.pop()
  }
}

fn next_balls(given: Page, by_mark: Map<Text, List<Ball>>, game: Match) -> List<Ball> {
  var balls = List<Ball>()
  if game.is_all_out { return balls }
  if given.target is some(target) and game.page.runs >= target { return balls }
  if given.overs is some(overs) and game.over > overs { return balls }

  for bowler in 0..min(game.page.bowlers.size + 1, given.bowlers.size) {
    if (bowler == game.last_bowler) != game.is_over_begun { continue }
    mark = next_mark(given, game, bowler) else continue
    for kind in by_mark[mark] {
      score = game.page.runs + Int(kind.call != "") + kind.runs + kind.award
      wins = given.target is some(target) and score >= target
      if wins and scorer.needs_a_live_ball(kind.how) { continue }
      if kind.how == "" or kind.how == given.batters[game.batter(kind.is_striker_out)].how {
        partner = given.batters[game.batter(not kind.is_striker_out)]
        if kind.partner_how == "" or kind.partner_how == partner.how {
          balls.push(Ball { ..kind, bowler })
        }
      }
    }
  }

  balls
}

// A ball with this record takes one match to another. Each is numbered among those of its length.
pub data Link { from: Int, row: Row, to: Int }

// For each delivery, the links that are in some fitting sequence, or none if nothing fits. A full
// innings has too many sequences to list, so this plays all the matches a ball at a time, and
// merges those that have become the same in every part, scorer's page and all.
pub fn fitting_links(given: Page) -> List<List<Link>>? {
  by_mark = balls_by_mark(given)
  var games = Set<Match>(), layers = List<List<Link>>()
  games.add(Match { page: Page { may_cross: given.may_cross }, side: given.batters.size })
  for _ in 0..given.bowlers.sum(boxes => boxes.sum(box => box.marks.size)) {
    var reached = Map<Match, Bool>(), links = List<Link>()
    for from, game in games.keys() {
      for ball in next_balls(given, by_mark, game) {
        var next = copy game
        next.bowl(ball)
        if not is_start_of(given, next.page) { continue }
        omit_as_in(given, edit next.page)
        links.push(Link {
          from,
          row: game.row(ball, given),
          to: reached.position_or_insert(next, true),
        })
      }
    }

    games = Set.of(reached.keys())
    layers.push(links)
  }

  var fitting = Set<Int>()
  for at, game in games.keys() {
    if is_all_of(given, game.page) { fitting.add(at) }
  }

  if fitting.is_empty() { return none }
  for edit links in reverse layers {
    links.retain(link => fitting.has(link.to))
    fitting = Set.of(links.map(link => link.from))
  }

  layers
}

// Whether the rows are one whole sequence, and not parts of several.
pub fn is_path(layers: [List<Link>], rows: [Row]) -> Bool {
  if rows.size != layers.size { return false }
  var games: List<Int> = [0]
  for at, row in rows {
    games = layers[at].filter(link => games.has(link.from) and link.row == row).map(link => link.to)
  }

  not games.is_empty()
}

// Rubs out what the given page leaves out.
fn omit_as_in(given: Page, edit written: Page) {
  for index, edit line in written.batters {
    if given.batters[index].bowler is none { line.bowler = none }
    if given.batters[index].fell_at is none { line.fell_at = none }
    if given.batters[index].balls is none { line.balls = none }
  }

  for bowler, edit boxes in written.bowlers {
    for at, edit box in boxes {
      if given.bowlers[bowler][at].number is none { box.number = none }
    }
  }
}

// Every ball that could be in the match, by how it's marked.
fn balls_by_mark(given: Page) -> Map<Text, List<Ball>> {
  var exits: List<Ball> = [Ball {}]
  hows = Set.of(given.batters.map(line => line.how))
  for how in hows {
    if how == "not out" { continue }
    for (is_striker_out, has_crossed) in [
      (true, true),
      (true, false),
      (false, true),
      (false, false),
    ] {
      exits.push(Ball { how, is_striker_out, has_crossed })
      for partner_how in hows.filter(scorer.is_retirement) {
        exits.push(Ball { how, is_striker_out, has_crossed, partner_how })
      }
    }
  }

  kinds = [("bat", false), ("extra", false), ("b", false), ("b", true), ("lb", false), ("lb", true)]
  var awards: List<(Int, Bool)> = [(0, false)]
  for award in Set.of(given.penalties) { awards.extend([(award, false), (award, true)]) }

  var by_mark = Map<Text, List<Ball>>()
  for call in ["", "wd", "nb"] {
    for runs in 0..=6 {
      for (kind, is_shown) in kinds {
        for exit in exits {
          for (award, is_award_shown) in awards {
            ball = Ball { ..exit, call, runs, kind, is_shown, award, is_award_shown }
            if not ball.is_possible(given.may_cross) { continue }
            by_mark.get_or_insert(ball.mark(), []).push(ball)
          }
        }
      }
    }
  }

  by_mark
}

fn next_mark(given: Page, game: Match, bowler: Int) -> Text? {
  begun = game.page.bowlers.get(bowler)?.size else 0
  if not game.is_over_begun { return (try given.bowlers[bowler].get(begun)).marks[0] }
  given.bowlers[bowler][begun - 1].marks.get(game.page.bowlers[bowler][begun - 1].marks.size)
}

fn begins_with(whole: [Int], start: [Int]) -> Bool { whole.first_items(start.size) == start }

// Whether what's been written so far could grow into the given page.
fn is_start_of(given: Page, written: Page) -> Bool {
  for index, line in written.batters {
    goal = given.batters[index]
    if goal.name is some(name) and not may_be_in(given, written, name) { return false }
    if not begins_with(goal.scores, line.scores) { return false }
    if goal.balls is some(most) and line.balls is some(count) and count > most { return false }
    if line.how == "not out" { continue }
    if goal.balls is not none and goal.balls != line.balls { return false }
    if line.scores != goal.scores { return false }
    if goal.bowler is not none and goal.bowler != line.bowler { return false }
    if goal.fell_at is not none and goal.fell_at != line.fell_at { return false }
  }

  for bowler, boxes in written.bowlers {
    for at, box in boxes {
      if given.bowlers[bowler][at].number is some(number) and box.number != number { return false }
    }
  }

  begins_with(given.byes, written.byes)
    and begins_with(given.leg_byes, written.leg_byes)
    and begins_with(given.penalties, written.penalties)
}

// A batter who is listed twice has to have retired, and missed a ball, to be in again.
fn may_be_in(given: Page, written: Page, name: Str) -> Bool {
  for batter in 0..given.batters.size {
    if given.resumed_name(batter) == name {
      return written.batters.get(batter) is some(line) and line.has_missed_a_ball
    }
  }

  true
}

fn is_all_of(given: Page, written: Page) -> Bool {
  for index, line in written.batters {
    if given.batters[index].balls is some(balls) and line.balls != balls { return false }
  }

  is_won = given.target is some(target) and given.runs >= target
  for boxes in given.bowlers {
    if boxes.any(box => box.balls == 0 and box.number is none) and not is_won { return false }
  }

  (given.runs, given.wickets) == (written.runs, written.wickets)
    and given.batters.map(line => (line.scores, line.how))
      == written.batters.map(line => (line.scores, line.how))
    and given.bowlers.map(boxes => boxes.map(box => box.marks))
      == written.bowlers.map(boxes => boxes.map(box => box.marks))
    and (given.byes, given.leg_byes) == (written.byes, written.leg_byes)
    and given.penalties == written.penalties
}

// Each value that each figure has at one moment, by names such as "score" and "Batter 2 balls".
pub type Sightings = Map<Text, Set<Text>>

// What one player's column in the scorebook has come to.
data Card {
  how_out: Text = "",
  runs: Int = 0,
  balls: Int = 0,
  maidens: Int = 0,
  wickets: Int = 0,
  runs_before_over: Int = 0,
}

// The cards that each player can have in one match, and whether its last ball was a valid one.
data Cards { by_name: Map<Text, Set<Card>> = Map(), is_moment: Bool }

// The figures at each moment of all the sequences that can be made from these links.
pub fn sightings(given: Page, layers: [List<Link>]) -> List<Sightings> {
  var start = Cards { is_moment: true }, seen = List<Sightings>()
  for index in 0..given.batters.size { start.by_name[given.name(index)] = Set.of([Card {}]) }
  for index in 0..given.bowlers.size { start.by_name["Bowler {index}"] = Set.of([Card {}]) }

  var games = Map<Int, Cards>.of_pairs([(0, start)])
  for at, links in layers {
    var reached = Map<Int, Cards>()
    for link in links {
      cards = games[link.from]
      if cards.is_moment {
        moment = (link.row.over - 1) * 6 + link.row.ball - 1
        seen.grow_to(moment + 1, Sightings())
        for (figure, value) in figures(given, moment, at + 1, link.row, cards) {
          seen[moment].get_or_insert(figure, Set()).add(value)
        }
      }

      edit next = reached.get_or_insert(link.to, Cards { is_moment: link.row.call == :fair })
      for name, possible in cards.by_name {
        edit later = next.by_name.get_or_insert(name, Set())
        for card in possible { later.add(card.after(name, link.row)) }
      }
    }

    games = reached
  }

  seen
}

// The same for one sequence.
pub fn sightings_in(given: Page, rows: [Row]) -> List<Sightings> {
  sightings(given, rows.map(row => List.filled(1, Link { from: 0, row, to: 0 })))
}

fn Card.after(self, name: Str, row: Row) -> Card {
  var card = copy self
  if row.striker == name {
    card.runs += row.bat_runs
    card.balls += Int(row.call != :wide)
  }

  for leaver in row.leavers {
    if leaver.batter == name { card.how_out = leaver.how }
  }

  if row.bowler == name {
    card.runs += row.bat_runs + row.extras.wides + row.extras.no_balls
    card.balls += Int(row.call == :fair)
    card.wickets += row.leavers.count(leaver => scorer.is_bowlers(leaver.how))
    if row.call == :fair and row.ball == 6 {
      card.maidens += Int(card.runs == card.runs_before_over)
      card.runs_before_over = card.runs
    }
  }

  card
}

// `row` is the record of the delivery that comes next.
fn figures(given: Page, moment: Int, next: Int, row: Row, cards: Cards) -> List<(Text, Text)> {
  runs = row.score.runs
  var found: List<(Text, Text)> = [
    ("at", "{row.over - 1}.{row.ball - 1}"),
    ("next", "{next}"),
    ("score", "{runs}/{row.score.wickets}"),
    ("needed", if given.target is some(target) { "{target - runs}" } else { "null" }),
    ("balls_left", if given.overs is some(overs) { "{overs * 6 - moment}" } else { "null" }),
    ("bowler", row.bowler),
    ("striker", row.striker),
    ("non_striker", row.non_striker),
  ]
  for name, possible in cards.by_name {
    for card in possible {
      found.push(("{name} runs", "{card.runs}"))
      found.push(("{name} balls", "{card.balls}"))
      if name.starts_with("Bowler") {
        found.push(("{name} maidens", "{card.maidens}"))
        found.push(("{name} wickets", "{card.wickets}"))
      } else if card.how_out != "" {
        found.push(("{name} status", card.how_out.replace(" the field", "").replace(" ", "_")))
      } else {
        is_in = name == row.striker or name == row.non_striker
        found.push(("{name} status", if is_in { "in" } else { "to_come" }))
      }
    }
  }

  found
}
