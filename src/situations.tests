import random
import ./made_up { Conditions }
import ./model
import ./parse
import ./reconstruct
import ./record_rows
import ./scorer { Page }

fn convert(text: Str, asked: moments.Asked = :all) -> (List<Record>, List<Playable>) {
  book = parse.book(text)
  found = reconstruct.from_book(book, () => {}, asked)
  deliveries = records.report(book, found).deliveries
  (deliveries, from_records(book, deliveries, found.doubts))
}

const idle_batters = "batter A | not out | | 0\nbatter B | not out | | 0\n"

test "a moment comes before any wide or no-ball that follows it, even at the end of the innings" {
  (_, found) = convert("{idle_batters}bowler X | 0.2-0-4-0\n  wd nb . wd . nb\ntotal 4/0")
  expect found.map(each => "{each.at} {each.next} {each.score.runs} {each.batters[0].balls}")
    == ["0.0 1 0 0", "0.1 4 2 2", "0.2 6 3 3"]
}

test "a maiden counts once it's complete, and only what's charged to the bowler spoils it" {
  (first, runs, more, expected) = each(
    (".", 0, "total 0/0", 1),
    ("b2+p5", 0, "byes 2\npenalties 5\ntotal 7/0", 1),
    ("wd .", 1, "total 1/0", 0),
    ("nb .", 1, "total 1/0", 0),
  )
  (_, found) = convert(
    "{idle_batters}bowler X | 1-{expected}-{runs}-0\n  {first} . . . . .\n"
      + "bowler Y | 0.1-0-0-0\n  .\n{more}"
  )
  expect found.map(each => each.bowlers[0].maidens) == [0, 0, 0, 0, 0, 0, expected]
}

test "what's needed and what's left are each none without their line" {
  (line, needed, balls_left): (Str, Int?, Int?) =
    each(("", none, none), ("target 9", 8, none), ("overs 20", none, 119))
  (_, found) = convert("{idle_batters}bowler X | 0.2-0-1-0\n  wd . .\ntotal 1/0\n{line}")
  expect (found[1].needed, found[1].balls_left) == (needed, balls_left)
}

fn charged(record: Record) -> Int {
  record.bat_runs + record.extras.wides + record.extras.no_balls
}

test "playing on from any situation ends with the book's own figures" {
  var rng = random.new(each(0..30))
  conditions = Conditions {
    deliveries: 70,
    side: 11,
    bowlers: 4,
    dots: each(0.4, 0.9),
    wicket: 10,
    extra: 20,
    together: 3,
    award: 30,
  }

  text = made_up.play(edit rng, conditions).page.text()
  book = parse.book(text)
  (deliveries, found) = convert(text)
  for now in found {
    rest = deliveries[now.next - 1..]
    for index, line in now.batters {
      faced = rest.filter(each => each.striker == line.name)
      expect line.runs + faced.sum(each => each.bat_runs) == book.batters[index].runs
      if line.status is not "in" | "to_come" {
        expect faced.is_empty() and book.batters[index].out?.how.name == line.status
      }
    }

    for index, line in now.bowlers {
      bowled = rest.filter(each => each.bowler == line.name)
      overs = deliveries.chunks_by(each => each.over).filter(over => {
        over[0].bowler == line.name and over[over.size - 1].number >= now.next
      })

      expect book.bowlers[index].figures == scorebook.Figures {
        valid_balls: line.balls + bowled.count(each => each.call == :fair),
        maidens: line.maidens + overs.count(over => over.size == 6 and over.sum(charged) == 0),
        runs: line.runs + bowled.sum(charged),
        wickets: line.wickets + bowled.count(each => each.out is some(out) and out.how.is_bowlers),
      }
    }
  }
}

// Its figures, as the model names and writes them.
fn Playable.figures(self) -> model.Sightings {
  var found: List<(Text, Text)> = [
    ("at", @at),
    ("next", "{@next}"),
    ("score", "{@score.runs}/{@score.wickets}"),
    ("needed", json.encode(@needed)),
    ("balls_left", json.encode(@balls_left)),
    ("bowler", @bowler),
    ("striker", @striker),
    ("non_striker", @non_striker),
  ]
  for line in @batters {
    found.push(("{line.name} status", line.status))
    found.push(("{line.name} runs", "{line.runs}"))
    found.push(("{line.name} balls", "{line.balls}"))
  }

  for line in @bowlers {
    found.push(("{line.name} balls", "{line.balls}"))
    found.push(("{line.name} maidens", "{line.maidens}"))
    found.push(("{line.name} runs", "{line.runs}"))
    found.push(("{line.name} wickets", "{line.wickets}"))
  }

  Map.of(found, ((figure, value)) => (figure, Set.of([value])))
}

// A made-up book that fits. Half of them are chases that end on the winning ball, or one run short
// if a batter was run out or obstructing on it.
fn made_up_page(seed: Int, conditions: Conditions, forgotten: F64) -> Page {
  var rng = random.new(seed)
  var played = made_up.play(edit rng, conditions)
  made_up.forget(edit played.page, edit rng, forgotten)
  if seed % 2 == 0 {
    last = played.rows[played.rows.size - 1]
    before = last[2].cut('/').0.to_int() else panic("not a score")
    is_lost = last[9].contains("run out") or last[9].contains("obstructing")
    played.page.target = 1 + if is_lost { played.page.runs } else { before }
    played.page.overs = played.page.over_lines() + rng.below(2)
  }

  played.page
}

test "each situation is what the model makes of the records before it" {
  conditions = Conditions {
    deliveries: 60,
    side: 11,
    bowlers: 4,
    dots: each(0.4, 0.9),
    wicket: 8,
    extra: 12,
    together: 3,
    award: 30,
  }

  page = made_up_page(each(0..15), conditions, 0.5)
  (deliveries, found) = convert(page.text())
  expect found.map(each => each.figures())
    == model.sightings_in(page, deliveries.map(record_rows.of))
}

fn expect_marked_as_seen(found: [Playable], seen: [model.Sightings]) {
  expect found.size == seen.size
  for moment, now in found {
    for line in now.batters {
      expect line.inferred.map(field => Text(field.name))
        == varying(seen[moment], "{line.name} ", "status runs balls")
    }

    for line in now.bowlers {
      expect line.inferred.map(field => Text(field.name))
        == varying(seen[moment], "{line.name} ", "balls maidens runs wickets")
    }

    var keys =
      varying(seen[moment], "", "at next score needed balls_left bowler striker non_striker")
    if now.batters.any(line => not line.inferred.is_empty()) { keys.push("batters") }
    if now.bowlers.any(line => not line.inferred.is_empty()) { keys.push("bowlers") }
    expect now.inferred.map(key => Text(key.name)) == keys
  }
}

fn varying(seen: model.Sightings, owner: Str, fields: Str) -> List<Text> {
  fields.words().map(field => Text(field)).filter(field => seen[owner + field].size > 1)
}

test "a few balls' situations are marked just where the listed sequences differ" {
  conditions = each(
    Conditions { deliveries: 6, side: 5, bowlers: 2, dots: 0.6, wicket: 4, extra: 4, together: 3 },
    Conditions { deliveries: 4, side: 4, bowlers: 2, dots: 0.6, wicket: 4, extra: 3, award: 5 },
    Conditions { deliveries: 28, side: 4, bowlers: 4, dots: 0.4, wicket: 15, extra: 40 },
  )
  page = made_up_page(each(0..40), conditions, 0.8)
  var seen = List<model.Sightings>()
  for rows in model.all_fits(page) {
    for moment, figures in model.sightings_in(page, rows) {
      seen.grow_to(moment + 1, Map())
      for figure, values in figures { seen[moment].get_or_insert(figure, Set()).add_all(values) }
    }
  }

  expect_marked_as_seen(convert(page.text()).1, seen)

  // The model for full innings has to agree with the one that lists every sequence.
  expect modeled(page) == seen
}

fn modeled(page: Page) -> List<model.Sightings> {
  model.sightings(page, model.fitting_links(page) else panic("a real innings fits"))
}

fn expect_as_modeled(page: Page) { expect_marked_as_seen(convert(page.text()).1, modeled(page)) }

test "the situations of an eventful innings are marked just as the model has them" {
  set_time_limit(120s)
  conditions = each(
    Conditions {
      deliveries: 60,
      side: 11,
      bowlers: 4,
      dots: 0.5,
      wicket: 4,
      extra: 6,
      together: 3,
    },
    Conditions {
      deliveries: 40,
      side: 11,
      bowlers: 4,
      dots: 0.45,
      wicket: 10,
      extra: 10,
      award: 20,
    },
    Conditions { deliveries: 125, side: 11, bowlers: 6, dots: 0.35, wicket: 12, extra: 15 },
  )
  expect_as_modeled(made_up_page(each(0..10), conditions, each(0.5, 1.0)))
}

test "so are those of an innings that's full of run outs, or of batters who come back" {
  conditions = Conditions {
    deliveries: 14,
    side: 6,
    bowlers: 3,
    dots: 0.4,
    wicket: 4,
    extra: 5,
    together: 4,
    award: 15,
    usual_how: each("run out", "retired"),
    resumes: 0.7,
  }

  expect_as_modeled(made_up_page(each(0..40), conditions, 0.8))
}

test "so are those of a quiet innings, whose overs fit in many orders" {
  set_time_limit(120s)
  conditions = Conditions {
    deliveries: 56,
    side: 11,
    bowlers: 5,
    dots: 0.92,
    wicket: 20,
    extra: 15,
  }

  expect_as_modeled(made_up_page(each(0..20), conditions, 1.0))
}

test "so are those of an innings that's full of unmarked byes" {
  set_time_limit(120s)
  conditions = Conditions { deliveries: 80, side: 11, bowlers: 3, dots: 0.15, wicket: 20, extra: 2 }
  expect_as_modeled(made_up_page(each(0..8), conditions, 0.7))
}

test "so are those of an innings of 50 overs" {
  set_time_limit(120s)
  conditions = Conditions {
    deliveries: 310,
    side: 11,
    bowlers: 6,
    dots: 0.55,
    wicket: 25,
    extra: 35,
  }

  expect_as_modeled(made_up_page(each(0..4), conditions, 1.0))
}

test "the balls faced settle the records, and a batter who is in still shows their count so far" {
  text = "batter A | run out | | 0 | 2 balls\nbatter B | not out | | 0\nbatter C | not out | | 0\n"
    + "bowler X | 0.5-0-0-0\n  . . . . .\ntotal 0/1"
  (deliveries, found) = convert(text)
  expect deliveries.map(each => each.out?.batter else "") == ["", "A", "", "", ""]
  expect found.map(each => each.batters[0].balls) == [0, 1, 2, 2, 2]
  expect found.all(each => each.batters[0].inferred.is_empty())
}

test "the balls faced are a guess while a batter may yet have more of them to come" {
  text = "batter A | retired | | 0 | 2 balls\nbatter B | not out | | 0\nbatter C | not out | | 0\n"
    + "bowler X | 0.5-0-0-0\n  . . . . .\nbyes 1 1\ntotal 2/0"
  expect convert(text).1[2].batters[0].inferred == [:status, :balls]
}

test "a batter who has left has the book's balls faced, and the marks are the model's" {
  set_time_limit(120s)
  conditions = each(
    Conditions { deliveries: 12, side: 5, bowlers: 2, dots: 0.7, wicket: 4, extra: 4, together: 3 },
    Conditions { deliveries: 70, side: 11, bowlers: 4, dots: 0.6, wicket: 8, extra: 10 },
  )
  page = made_up_page(each(0..15), Conditions { ..conditions, counted: each(0.4, 1.0) }, 0.7)
  (deliveries, found) = convert(page.text())
  expect_marked_as_seen(found, modeled(page))
  expect found.map(each => each.figures())
    == model.sightings_in(page, deliveries.map(record_rows.of))

  for now in found {
    for index, line in now.batters {
      balls = page.batters[index].balls else continue
      if line.status is "in" | "to_come" { continue }
      expect line.balls == balls
      expect line.inferred.has(:status) or not line.inferred.has(:balls)
    }
  }
}

test "one moment's situation is the same as when all are asked for" {
  conditions = Conditions {
    deliveries: 30,
    side: 11,
    bowlers: 4,
    dots: 0.7,
    wicket: 6,
    extra: 8,
    together: 3,
  }

  text = made_up_page(each(0..8), conditions, 1.0).text()
  (deliveries, found) = convert(text)
  for moment, now in found { expect convert(text, :only(moment)) == (deliveries, [now]) }
  expect convert(text, :only(found.size)).1.is_empty()
}
