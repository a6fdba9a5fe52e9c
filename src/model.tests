// A slow, plain model of the search. It plays every possible match, and keeps those for which the
// scorer would have written the given page. It calls none of the program's code.
import ./scorer { Ball, Match, Page }

// The records of each fitting sequence.
pub fn all_fits(given: Page) -> List<List<List<Text>>> {
  var fits = List<List<List<Text>>>(), rows = List<List<Text>>()
  game = Match { page: Page { may_cross: given.may_cross }, side: given.batters.size }
  play_on(given, balls_by_mark(given), game, edit rows, edit fits)
  fits
}

fn play_on(
  given: Page,
  by_mark: Map<Text, List<Ball>>,
  game: Match,
  edit rows: List<List<Text>>,
  edit fits: List<List<List<Text>>>,
) {
  if not is_start_of(given, game.page) { return }
  if is_all_of(given, game.page) { fits.push(rows) }
  if game.is_all_out { return }

  for bowler in 0..min(game.page.bowlers.size + 1, given.bowlers.size) {
    if (bowler == game.last_bowler) != game.is_over_begun { continue }
    mark = next_mark(given, game, bowler) else continue
    for kind in by_mark[mark] {
      ball = Ball { ..kind, bowler }
      if ball.how != "" and ball.how != given.batters[game.batter(ball.is_striker_out)].how {
        continue
      }

      var next = game
      next.bowl(ball)
      rows.push(game.row(ball))
      play_on(given, by_mark, next, edit rows, edit fits)
      _ = rows.pop()
    }
  }
}

// Every ball that could be in the match, by how it's marked.
fn balls_by_mark(given: Page) -> Map<Text, List<Ball>> {
  var exits: List<Ball> = [Ball {}]
  for how in Set.of(given.batters.map(line => line.how)) {
    if how == "not out" { continue }
    for (is_striker_out, has_crossed) in [
      (true, true),
      (true, false),
      (false, true),
      (false, false),
    ] {
      exits.push(Ball { how, is_striker_out, has_crossed })
    }
  }

  kinds = [("bat", false), ("extra", false), ("b", false), ("b", true), ("lb", false), ("lb", true)]
  var by_mark = Map<Text, List<Ball>>()
  for call in ["", "wd", "nb"] {
    for runs in 0..=6 {
      for (kind, is_shown) in kinds {
        for exit in exits {
          ball = Ball { ..exit, call, runs, kind, is_shown }
          if ball.is_possible(given.may_cross) { by_mark.get_or_insert(ball.mark(), []).push(ball) }
        }
      }
    }
  }

  by_mark
}

fn next_mark(given: Page, game: Match, bowler: Int) -> Text? {
  begun = game.page.bowlers.get(bowler)?.size else 0
  if not game.is_over_begun { return (try given.bowlers[bowler].get(begun)).marks[0] }
  given.bowlers[bowler][begun - 1].marks.get(game.page.bowlers[bowler][begun - 1].marks.size)
}

fn begins_with(whole: [Int], start: [Int]) -> Bool { whole.first_items(start.size) == start }

// Whether what's been written so far could grow into the given page.
fn is_start_of(given: Page, written: Page) -> Bool {
  for index, line in written.batters {
    goal = given.batters[index]
    if not begins_with(goal.scores, line.scores) { return false }
    if line.how == "not out" { continue }
    if line.scores != goal.scores { return false }
    if goal.bowler is not none and goal.bowler != line.bowler { return false }
    if goal.fell_at is not none and goal.fell_at != line.fell_at { return false }
  }

  for bowler, boxes in written.bowlers {
    for at, box in boxes {
      if given.bowlers[bowler][at].number is some(number) and box.number != number { return false }
    }
  }

  begins_with(given.byes, written.byes) and begins_with(given.leg_byes, written.leg_byes)
}

fn is_all_of(given: Page, written: Page) -> Bool {
  (given.runs, given.wickets) == (written.runs, written.wickets)
    and given.batters.map(line => (line.scores, line.how))
      == written.batters.map(line => (line.scores, line.how))
    and given.bowlers.map(boxes => boxes.map(box => box.marks))
      == written.bowlers.map(boxes => boxes.map(box => box.marks))
    and (given.byes, given.leg_byes) == (written.byes, written.leg_byes)
}
