import random
import ./model
import ./parse
import ./reconstruct
import ./record_rows
import ./scorer { Conditions, Page }

fn convert(text: Str) -> (List<Record>, List<Playable>) {
  book = parse.book(text)
  deliveries = records.report(book, reconstruct.from_book(book, () => {})).deliveries
  (deliveries, from_records(book, deliveries))
}

const idle_batters = "batter A | not out | | 0\nbatter B | not out | | 0\n"

test "a moment comes before any wide or no-ball that follows it, even at the end of the innings" {
  (_, found) = convert("{idle_batters}bowler X | 0.2-0-4-0\n  wd nb . wd . nb\ntotal 4/0")
  expect found.map(each => "{each.at} {each.next} {each.score.runs} {each.batters[0].balls}")
    == ["0.0 1 0 0", "0.1 4 2 2", "0.2 6 3 3"]
}

test "a maiden counts once it's complete, and only what's charged to the bowler spoils it" {
  (first, runs, more, expected) = each(
    (".", 0, "total 0/0", 1),
    ("b2+p5", 0, "byes 2\npenalties 5\ntotal 7/0", 1),
    ("wd .", 1, "total 1/0", 0),
    ("nb .", 1, "total 1/0", 0),
  )
  (_, found) = convert(
    "{idle_batters}bowler X | 1-{expected}-{runs}-0\n  {first} . . . . .\n"
      + "bowler Y | 0.1-0-0-0\n  .\n{more}"
  )
  expect found.map(each => each.bowlers[0].maidens) == [0, 0, 0, 0, 0, 0, expected]
}

test "what's needed and what's left are each none without their line" {
  (line, needed, balls_left): (Str, Int?, Int?) =
    each(("", none, none), ("target 9", 8, none), ("overs 20", none, 119))
  (_, found) = convert("{idle_batters}bowler X | 0.2-0-1-0\n  wd . .\ntotal 1/0\n{line}")
  expect (found[1].needed, found[1].balls_left) == (needed, balls_left)
}

fn charged(record: Record) -> Int {
  record.bat_runs + record.extras.wides + record.extras.no_balls
}

test "playing on from any situation ends with the book's own figures" {
  var rng = random.new(each(0..30))
  conditions = Conditions {
    deliveries: 70,
    side: 11,
    bowlers: 4,
    dots: each(0.4, 0.9),
    wicket: 10,
    extra: 20,
    together: 3,
    award: 30,
  }

  text = scorer.play(edit rng, conditions).page.text()
  book = parse.book(text)
  (deliveries, found) = convert(text)
  for now in found {
    rest = deliveries[now.next - 1..]
    for index, line in now.batters {
      faced = rest.filter(each => each.striker == line.name)
      expect line.runs + faced.sum(each => each.bat_runs) == book.batters[index].runs
      if line.status is not "in" | "to_come" {
        expect faced.is_empty() and book.batters[index].out?.how.name == line.status
      }
    }

    for index, line in now.bowlers {
      bowled = rest.filter(each => each.bowler == line.name)
      overs = deliveries.chunks_by(each => each.over).filter(over => {
        over[0].bowler == line.name and over[over.size - 1].number >= now.next
      })

      expect book.bowlers[index].figures == scorebook.Figures {
        valid_balls: line.balls + bowled.count(each => each.call == :fair),
        maidens: line.maidens + overs.count(over => over.size == 6 and over.sum(charged) == 0),
        runs: line.runs + bowled.sum(charged),
        wickets: line.wickets + bowled.count(each => each.out is some(out) and out.how.is_bowlers),
      }
    }
  }
}

// Its figures, as the model names and writes them.
fn Playable.figures(self) -> model.Sightings {
  var found: List<(Text, Text)> = [
    ("at", @at),
    ("next", "{@next}"),
    ("score", "{@score.runs}/{@score.wickets}"),
    ("needed", json.encode(@needed)),
    ("balls_left", json.encode(@balls_left)),
    ("bowler", @bowler),
    ("striker", @striker),
    ("non_striker", @non_striker),
  ]
  for line in @batters {
    found.push(("{line.name} status", line.status))
    found.push(("{line.name} runs", "{line.runs}"))
    found.push(("{line.name} balls", "{line.balls}"))
  }

  for line in @bowlers {
    found.push(("{line.name} balls", "{line.balls}"))
    found.push(("{line.name} maidens", "{line.maidens}"))
    found.push(("{line.name} runs", "{line.runs}"))
    found.push(("{line.name} wickets", "{line.wickets}"))
  }

  Map.of(found, ((figure, value)) => (figure, Set.of([value])))
}

// A made-up book that fits. Half of them are chases that end on the winning ball.
fn made_up_page(seed: Int, conditions: Conditions, forgotten: F64) -> Page {
  var rng = random.new(seed)
  var played = scorer.play(edit rng, conditions)
  played.page.forget(edit rng, forgotten)
  if seed % 2 == 0 {
    (runs, _) = played.rows[played.rows.size - 1][2].cut('/')
    played.page.target = (runs.to_int() else panic("not a score")) + 1
    played.page.overs = played.page.bowlers.sum(boxes => boxes.size) + rng.below(2)
  }

  played.page
}

test "each situation is what the model makes of the records before it" {
  conditions = Conditions {
    deliveries: 60,
    side: 11,
    bowlers: 4,
    dots: each(0.4, 0.9),
    wicket: 8,
    extra: 12,
    together: 3,
    award: 30,
  }

  page = made_up_page(each(0..15), conditions, 0.5)
  (deliveries, found) = convert(page.text())
  expect found.map(each => each.figures())
    == model.sightings_in(page, deliveries.map(record_rows.of))
}
