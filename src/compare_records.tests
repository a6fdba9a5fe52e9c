// Tries the search on made-up innings, and compares its records with what really happened and with
// the models.
import random
import ./convert
import ./doubt { Field }
import ./hidden_extras
import ./made_up {
  Conditions, collapse, comebacks, few_balls, fifty_overs, five_overs, full_of_byes, hundred_overs,
  quiet, scrappy_over, ten_overs, twelve_overs, twenty_overs,
}
import ./model
import ./parse
import ./reconstruct
import ./record_rows
import ./records { Record }
import ./scorer { Page, Row }
import ./search

fn expect_true_unless_marked(found: [Record], rows: [Row]) {
  expect found.size == rows.size
  for at, each in found {
    for field in Field.all {
      if not each.inferred.has(field) {
        expect record_rows.agree(field, record_rows.of(each), rows[at])
      }
    }
  }
}

fn expect_refused(page: Page) {
  expect convert.to_records(page.text()) fails reconstruct.DoesNotAddUp { .. } | search.NoFit { .. }
}

// Compares the records with the model that lists every sequence, which only suits a short innings.
fn expect_records_as_listed(page: Page) {
  fits = model.all_fits(page)
  expect_links_of(fits, model.fitting_links(page))
  if fits.is_empty() {
    expect_refused(page)
    return
  }

  found = convert.to_records(page.text())
  expect fits.has(found.map(record_rows.of))
  for at, each in found {
    expect each.inferred == Field.all.filter(field => {
      fits.any(rows => not record_rows.agree(field, rows[at], fits[0][at]))
    })
  }
}

// The model for full innings has to agree with the one that lists every sequence.
fn expect_links_of(fits: [List<Row>], found: List<List<model.Link>>?) {
  expect (found is none) == fits.is_empty()
  layers = found else return
  expect fits.all(rows => model.is_path(layers, rows))
  for at, links in layers {
    expect Set.of(links.map(link => link.row)) == Set.of(fits.map(rows => rows[at]))
  }
}

// Compares the records with the model for full innings.
fn expect_records_as_modeled(page: Page) {
  layers = model.fitting_links(page) else {
    expect_refused(page)
    return
  }

  found = convert.to_records(page.text())
  expect model.is_path(layers, found.map(record_rows.of))
  for at, each in found {
    row = record_rows.of(each)
    expect each.inferred == Field.all.filter(field => {
      layers[at].any(link => not record_rows.agree(field, link.row, row))
    })
  }
}

// Plays an innings. Its book has to be accepted, with nothing false left unmarked, and has to come
// out as `compare` expects both before and after the `slip`.
fn try_innings<E>(
  seed: Int,
  conditions: Conditions,
  forgotten: F64,
  slip: made_up.Slip,
  compare: fn(Page) fails E,
) {
  var rng = random.new(seed)
  var played = made_up.innings(edit rng, conditions, forgotten)
  expect_true_unless_marked(convert.to_records(played.page.text()), played.rows)
  compare(played.page)
  made_up.make_slip(edit played.page, edit rng, slip)
  compare(played.page)
}

// Ordinary innings, of up to two days.

test "a real innings is accepted, and whatever isn't marked is what really happened" {
  var rng = random.new(each(0..20))
  conditions = each(twenty_overs, Conditions { ..fifty_overs, deliveries: 250, bowlers: 5 })
  played = made_up.innings(edit rng, conditions, forgotten: each(0.0, 0.5, 1.0))

  expect_true_unless_marked(convert.to_records(played.page.text()), played.rows)
}

test "the records are a fitting sequence, marked just where the model's sequences differ" {
  var rng = random.new(each(0..150))
  var conditions = each(Conditions { ..few_balls, deliveries: 10, wicket: 3 }, five_overs)
  conditions.deliveries -= rng.below(8)
  var page = made_up.innings(edit rng, conditions, forgotten: 0.8).page
  if each(false, true) { made_up.make_slip(edit page, edit rng, :miscopy) }
  expect_records_as_listed(page)
}

test "a whole side's short innings is marked, or refused, just as the model has it" {
  set_time_limit(120s)
  var rng = random.new(each(0..25))
  conditions = each(Conditions { ..collapse, wicket: 3 }, Conditions { ..twenty_overs, wicket: 10 })
  var page = made_up.innings(edit rng, conditions, forgotten: each(0.5, 1.0)).page
  if each(false, true) { made_up.make_slip(edit page, edit rng, :miscopy) }
  expect_records_as_modeled(page)
}

test "a quiet innings, whose overs fit in many orders, is marked just as the model has it" {
  set_time_limit(120s)
  var rng = random.new(each(0..12))
  conditions = Conditions {
    ..quiet,
    deliveries: 130,
    bowlers: 7,
    dots: 0.85,
    wicket: 40,
    extra: 60,
  }

  expect_records_as_modeled(made_up.innings(edit rng, conditions, forgotten: 1.0).page)
}

test "an innings that's full of unmarked byes is marked, or refused, just as the model has it" {
  set_time_limit(120s)
  var rng = random.new(each(0..6))
  var page = made_up.innings(edit rng, full_of_byes, forgotten: 0.7).page
  if each(false, true) { made_up.make_slip(edit page, edit rng, :miscopy) }

  // The tallies go past a bit set's first word.
  expect hidden_extras.Ledger.new(parse.book(page.text())).final_tally() >= 64
  expect_records_as_modeled(page)
}

test "an innings of 50 overs is marked just as the model has it" {
  set_time_limit(120s)
  var rng = random.new(each(0..4))
  expect_records_as_modeled(made_up.innings(edit rng, fifty_overs, forgotten: each(0.5, 1.0)).page)
}

test "a miscopied innings of 50 overs is marked, or refused, just as the model has it" {
  set_time_limit(120s)
  var rng = random.new(each(0..8))
  conditions = Conditions { ..fifty_overs, wicket: 30 }
  var page = made_up.innings(edit rng, conditions, forgotten: 0.7).page
  made_up.make_slip(edit page, edit rng, :miscopy)
  expect_records_as_modeled(page)
}

test "an innings of 100 overs is marked just as the model has it" {
  set_time_limit(120s)
  var rng = random.new(each(0..4))
  expect_records_as_modeled(made_up.innings(edit rng, hundred_overs, forgotten: 0.4).page)
}

test "with a fifth of the over numbers and falls, 110 slow overs aren't a long search" {
  set_time_limit(120s)
  var rng = random.new(each(0..8))
  conditions = Conditions { ..hundred_overs, deliveries: 680, dots: 0.75, wicket: 80, extra: 35 }
  book = parse.book(made_up.innings(edit rng, conditions, forgotten: 0.8).page.text())
  var is_long = false
  _ = search.find(book, () => { is_long = true })
  expect not is_long
}

test "a two-day innings with dozens of unmarked byes and no over numbers isn't a long search" {
  set_time_limit(120s)
  var rng = random.new(each(0..6))
  conditions = Conditions { ..hundred_overs, deliveries: 1000, bowlers: 5, wicket: 110, extra: 18 }
  played = made_up.innings(edit rng, conditions, forgotten: 1.0)
  book = parse.book(played.page.text())
  found = reconstruct.from_book(book, () => panic("the search is long"))
  expect_true_unless_marked(records.report(book, found).deliveries, played.rows)
}

// Batters who leave together, or come back.

test "a few balls in which batters leave together are marked just where the sequences differ" {
  conditions = Conditions { ..few_balls, side: each(2, 3, 4, 6), wicket: 3, extra: 5, together: 2 }
  try_innings(each(0..40), conditions, 0.7, :miscopy, expect_records_as_listed)
}

test "a whole side whose batters often leave together is marked just as the model has it" {
  set_time_limit(120s)
  conditions = Conditions { ..twelve_overs, deliveries: 100, bowlers: 5, extra: 15, together: 2 }
  try_innings(each(0..15), conditions, each(0.3, 1.0), :miscopy, expect_records_as_modeled)
}

test "a few balls in which batters come back are marked, or refused, just as the sequences have it" {
  conditions = Conditions { ..comebacks, deliveries: 6, side: each(4, 6), wicket: 2, counted: 0.2 }
  try_innings(each(0..100), conditions, 0.8, :misname, expect_records_as_listed)
}

test "a whole side whose batters come back is marked, or refused, just as the model has it" {
  set_time_limit(120s)
  conditions = Conditions {
    ..twelve_overs,
    deliveries: 60,
    side: 14,
    wicket: 5,
    extra: 12,
    together: 4,
    usual_how: "retired",
    resumes: 0.7,
  }

  try_innings(each(0..20), conditions, 0.8, :misname, expect_records_as_modeled)
}

// Penalty runs.

test "a few balls with penalty runs are marked just where the sequences differ" {
  conditions = Conditions { ..few_balls, deliveries: 7, together: 3, award: each(2, 5) }
  try_innings(each(0..50), conditions, 0.5, :miscopy, expect_records_as_listed)
}

test "a whole side's innings with penalty runs is marked just as the model has it" {
  set_time_limit(120s)
  conditions = Conditions { ..twelve_overs, together: 4, award: 15 }
  try_innings(each(0..10), conditions, each(0.3, 1.0), :miscopy, expect_records_as_modeled)
}

test "penalty runs that are marked change the score, and nothing else about any record" {
  var rng = random.new(each(0..30))
  var page = made_up.innings(edit rng, ten_overs, forgotten: 1.0).page
  plain = convert.to_records(page.text())

  for edit boxes in page.bowlers {
    for edit box in boxes {
      box.marks[rng.below(box.marks.size)].add("+p5")
      page.penalties.push(5)
      page.runs += 5
    }
  }

  awarded = convert.to_records(page.text())
  expect awarded.size == plain.size
  for at, each in awarded {
    for field in Field.all.filter(field => field is not :score | :extras) {
      expect record_rows.agree(field, record_rows.of(each), record_rows.of(plain[at]))
      expect each.inferred.has(field) == plain[at].inferred.has(field)
    }
  }
}

// Chases.

test "a short chase is marked, or refused, just where the sequences that stop in time differ" {
  var rng = random.new(each(0..100))
  conditions = Conditions { ..scrappy_over, wicket: 6, together: 3, award: 12 }
  var page = made_up.innings(edit rng, conditions, forgotten: each(0.3, 1.0)).page
  made_up.make_chase(edit page, edit rng)
  expect_records_as_listed(page)
}

test "a whole side's chase is marked, or refused, just as the model has it" {
  set_time_limit(120s)
  var rng = random.new(each(0..20))
  conditions = Conditions { ..ten_overs, deliveries: 90, bowlers: 5, wicket: 15, extra: 8 }
  var page = made_up.innings(edit rng, conditions, forgotten: each(0.5, 1.0)).page
  made_up.make_chase(edit page, edit rng)
  expect_records_as_modeled(page)
}

test "a short chase has its run outs only on balls that were live, and is marked to match" {
  var rng = random.new(each(0..100))
  conditions = Conditions {
    ..scrappy_over,
    side: 5,
    dots: 0.4,
    wicket: 3,
    together: 4,
    award: 8,
    usual_how: each("run out", "obstructing the field"),
  }

  var page = made_up.innings(edit rng, conditions, forgotten: 0.8).page
  made_up.make_chase(edit page, edit rng)
  expect_records_as_listed(page)
}

// Overs that are shared, or have no valid ball.

test "an over that two bowlers shared is refused, wherever the first was taken off" {
  var rng = random.new(each(0..30))
  var conditions = Conditions {
    ..ten_overs,
    deliveries: 50,
    wicket: 15,
    extra: 3,
    taken_off: each(1..30),
  }

  // The innings stops at the end of its fourth over, or just before.
  var rehearsal = copy rng
  overs =
    made_up.play(edit rehearsal, conditions).rows.chunks_by(row => row.over).map(over => over.size)
  conditions.deliveries = overs[..4].sum() - each(0, 1)

  var page = made_up.play(edit rng, conditions).page
  if page.over_lines() == 4 { return }  // The change of bowler came between two overs.
  made_up.forget(edit page, edit rng, each(0.3, 1.0))
  expect_refused(page)
}

test "an innings may end in an over with no valid ball, if that's numbered or wins the match" {
  var rng = random.new(each(0..20))
  deliveries = each(1, 2, 9, 10, 11)
  conditions = Conditions { ..few_balls, deliveries, dots: 0.3, wicket: 20, extra: 3 }
  var page = made_up.play(edit rng, conditions).page
  for edit boxes in page.bowlers {
    for edit box in boxes {
      if rng.chance(0.7) { box.number = none }
    }
  }

  if each(false, true) { made_up.make_chase(edit page, edit rng) }
  expect_records_as_listed(page)
}

// Balls faced.

test "a few balls are marked, or refused, just where the sequences with the balls faced differ" {
  conditions = Conditions {
    ..few_balls,
    side: each(3, 5),
    dots: 0.7,
    together: 3,
    award: 15,
    counted: each(0.4, 1.0),
  }

  try_innings(each(0..30), conditions, 0.7, :miscount, expect_records_as_listed)
}

test "a whole side's innings with balls faced is marked, or refused, just as the model has it" {
  set_time_limit(120s)
  conditions =
    each(Conditions { ..twelve_overs, dots: 0.5, wicket: 8, extra: 8, together: 4 }, quiet)
  try_innings(
    each(0..10),
    Conditions { ..conditions, counted: each(0.4, 1.0) },
    0.7,
    :miscount,
    expect_records_as_modeled,
  )
}

test "an innings of 50 overs with balls faced is marked, or refused, just as the model has it" {
  set_time_limit(120s)
  conditions = Conditions { ..fifty_overs, counted: each(0.5, 1.0) }
  try_innings(each(0..2), conditions, 0.3, :miscount, expect_records_as_modeled)
}
