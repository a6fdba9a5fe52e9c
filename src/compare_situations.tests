// Compares the situations of made-up innings, and what's marked in them, with the models.
import json
import random
import ./convert
import ./made_up {
  Conditions, collapse, comebacks, eventful, few_balls, fifty_overs, five_overs, full_of_byes,
  quiet, scrappy_over, ten_overs, twelve_overs, twenty_overs,
}
import ./model
import ./record_rows
import ./scorer { Page }
import ./situations { Playable }

// A made-up book that fits. Half of them are chases that end on the winning ball, or one run short
// if a batter was run out or obstructing on it.
fn page_that_fits(seed: Int, conditions: Conditions, forgotten: F64) -> Page {
  var rng = random.new(seed)
  var played = made_up.innings(edit rng, conditions, forgotten)
  if seed % 2 == 0 {
    last = played.rows[played.rows.size - 1]
    is_lost = last.leavers.any(leaver => scorer.needs_a_live_ball(leaver.how))
    played.page.target = 1 + if is_lost { played.page.runs } else { last.score.runs }
    played.page.overs = played.page.over_lines() + rng.below(2)
  }

  played.page
}

// A situation's figures, as the model names and writes them.
fn figures_of(now: Playable) -> model.Sightings {
  var found: List<(Text, Text)> = [
    ("at", now.at),
    ("next", "{now.next}"),
    ("score", "{now.score.runs}/{now.score.wickets}"),
    ("needed", json.encode(now.needed)),
    ("balls_left", json.encode(now.balls_left)),
    ("bowler", now.bowler),
    ("striker", now.striker),
    ("non_striker", now.non_striker),
  ]
  for line in now.batters {
    found.push(("{line.name} status", line.status))
    found.push(("{line.name} runs", "{line.runs}"))
    found.push(("{line.name} balls", "{line.balls}"))
  }

  for line in now.bowlers {
    found.push(("{line.name} balls", "{line.balls}"))
    found.push(("{line.name} maidens", "{line.maidens}"))
    found.push(("{line.name} runs", "{line.runs}"))
    found.push(("{line.name} wickets", "{line.wickets}"))
  }

  Map.of(found, ((figure, value)) => (figure, Set.of([value])))
}

fn expect_marked_as_seen(found: [Playable], seen: [model.Sightings]) {
  expect found.size == seen.size
  for moment, now in found {
    for line in now.batters {
      expect line.inferred.map(field => Text(field.name))
        == varying(seen[moment], "{line.name} ", "status runs balls")
    }

    for line in now.bowlers {
      expect line.inferred.map(field => Text(field.name))
        == varying(seen[moment], "{line.name} ", "balls maidens runs wickets")
    }

    var keys =
      varying(seen[moment], "", "at next score needed balls_left bowler striker non_striker")
    if now.batters.any(line => not line.inferred.is_empty()) { keys.push("batters") }
    if now.bowlers.any(line => not line.inferred.is_empty()) { keys.push("bowlers") }
    expect now.inferred.map(key => Text(key.name)) == keys
  }
}

fn varying(seen: model.Sightings, owner: Str, fields: Str) -> List<Text> {
  fields.words().map(field => Text(field)).filter(field => seen[owner + field].size > 1)
}

fn modeled(page: Page) -> List<model.Sightings> {
  model.sightings(page, model.fitting_links(page) else panic("a real innings fits"))
}

fn expect_situations_as_modeled(page: Page) {
  expect_marked_as_seen(convert.to_situations(page.text()), modeled(page))
}

test "each situation is what the model makes of the records before it" {
  conditions = Conditions { ..eventful, dots: each(0.4, 0.9), extra: 12 }
  page = page_that_fits(each(0..15), conditions, 0.5)
  (deliveries, found) = convert.to_records_and_situations(page.text())
  expect found.map(figures_of) == model.sightings_in(page, deliveries.map(record_rows.of))
}

test "a few balls' situations are marked just where the listed sequences differ" {
  conditions = each(
    Conditions { ..few_balls, deliveries: 6, side: 5, dots: 0.6, together: 3 },
    Conditions { ..scrappy_over, deliveries: 4, award: 5 },
    Conditions { ..five_overs, deliveries: 28, dots: 0.4, extra: 40 },
  )
  page = page_that_fits(each(0..40), conditions, 0.8)
  var seen = List<model.Sightings>()
  for rows in model.all_fits(page) {
    for moment, figures in model.sightings_in(page, rows) {
      seen.grow_to(moment + 1, Map())
      for figure, values in figures { seen[moment].get_or_insert(figure, Set()).add_all(values) }
    }
  }

  expect_marked_as_seen(convert.to_situations(page.text()), seen)

  // The model for full innings has to agree with the one that lists every sequence.
  expect modeled(page) == seen
}

test "the situations of an eventful innings are marked just as the model has them" {
  set_time_limit(120s)
  conditions = each(
    Conditions { ..collapse, together: 3 },
    Conditions { ..twelve_overs, deliveries: 40, award: 20 },
    twenty_overs,
  )
  expect_situations_as_modeled(page_that_fits(each(0..10), conditions, each(0.5, 1.0)))
}

test "situations among many run outs, or batters who come back, are marked as the model has them" {
  conditions = Conditions {
    ..comebacks,
    deliveries: 14,
    side: 6,
    bowlers: 3,
    extra: 5,
    award: 15,
    usual_how: each("run out", "retired"),
  }

  expect_situations_as_modeled(page_that_fits(each(0..40), conditions, 0.8))
}

test "situations in a quiet innings, whose overs fit in many orders, are marked as in the model" {
  set_time_limit(120s)
  conditions = Conditions { ..quiet, deliveries: 56, bowlers: 5, dots: 0.92, wicket: 20 }
  expect_situations_as_modeled(page_that_fits(each(0..20), conditions, 1.0))
}

test "situations in an innings that's full of unmarked byes are marked as the model has them" {
  set_time_limit(120s)
  conditions = Conditions { ..full_of_byes, deliveries: 80, dots: 0.15, wicket: 20 }
  expect_situations_as_modeled(page_that_fits(each(0..8), conditions, 0.7))
}

test "situations in an innings of 50 overs are marked as the model has them" {
  set_time_limit(120s)
  expect_situations_as_modeled(page_that_fits(each(0..4), fifty_overs, 1.0))
}

test "a batter who has left has the book's balls faced, and the marks are the model's" {
  set_time_limit(120s)
  conditions = each(
    Conditions { ..few_balls, deliveries: 12, side: 5, dots: 0.7, together: 3 },
    Conditions { ..ten_overs, deliveries: 70, wicket: 8 },
  )
  page = page_that_fits(each(0..15), Conditions { ..conditions, counted: each(0.4, 1.0) }, 0.7)
  (deliveries, found) = convert.to_records_and_situations(page.text())
  expect_marked_as_seen(found, modeled(page))
  expect found.map(figures_of) == model.sightings_in(page, deliveries.map(record_rows.of))

  for now in found {
    for index, line in now.batters {
      balls = page.batters[index].balls else continue
      if line.status is "in" | "to_come" { continue }
      expect line.balls == balls
      expect line.inferred.has(:status) or not line.inferred.has(:balls)
    }
  }
}

test "one moment's situation is the same as when all are asked for" {
  conditions = Conditions {
    ..ten_overs,
    deliveries: 30,
    dots: 0.7,
    wicket: 6,
    extra: 8,
    together: 3,
  }

  text = page_that_fits(each(0..8), conditions, 1.0).text()
  (deliveries, found) = convert.to_records_and_situations(text)
  for moment, now in found {
    expect convert.to_records_and_situations(text, :only(moment)) == (deliveries, [now])
  }

  expect convert.to_situations(text, :only(found.size)).is_empty()
}
