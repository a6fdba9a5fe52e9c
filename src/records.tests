import random { Rng }
import ./model
import ./parse
import ./scorer { Conditions, Page }
import ./search

fn convert(page: Page) -> List<Record> {
  book = parse.book(page.text())
  report(book, reconstruct.from_book(book, () => {})).deliveries
}

// The values of a record's fields, in the order of `Field` and as the scorer writes them.
fn Record.row(self) -> List<Text> {
  [
    "{@over}",
    "{@ball}",
    "{@score.runs}/{@score.wickets}",
    @bowler,
    @striker,
    @non_striker,
    @call.name,
    "{@bat_runs}",
    "{[@extras.wides, @extras.no_balls, @extras.byes, @extras.leg_byes]}",
    if @out is some(out) { "{out.batter} {out.how.words}" } else { "" },
  ]
}

test "a real innings is accepted, and whatever isn't marked is what really happened" {
  var rng = random.new(each(0..20))
  conditions = each(
    Conditions { deliveries: 125, side: 11, bowlers: 6, dots: 0.35, wicket: 12, extra: 15 },
    Conditions { deliveries: 250, side: 11, bowlers: 5, dots: 0.55, wicket: 25, extra: 35 },
  )
  var played = scorer.play(edit rng, conditions)
  played.page.forget(edit rng, each(0.0, 0.5, 1.0))

  found = convert(played.page)
  expect found.size == played.rows.size
  for at, each in found {
    for field in Field.all {
      if not each.inferred.has(field) {
        expect each.row()[Int(field)] == played.rows[at][Int(field)]
      }
    }
  }
}

// Makes a slip that leaves the sums right, so that only the search can tell whether the page fits.
fn miscopy(edit page: Page, edit rng: Rng) {
  edit line = page.batters[rng.below(page.batters.size)]
  match rng.below(6) {
    0 => rng.shuffle(edit line.scores)
    1 => if line.how != "not out" { line.fell_at = rng.below(page.runs + 1) }
    2 => rng.shuffle(edit page.leg_byes)
    3 => rng.shuffle(edit page.batters)
    4 => rng.shuffle(edit page.bowlers[rng.below(page.bowlers.size)])
    else => page.may_cross = not page.may_cross
  }
}

test "the records are a fitting sequence, marked just where the model's sequences differ" {
  var rng = random.new(each(0..150))
  var conditions = each(
    Conditions { deliveries: 10, side: 4, bowlers: 2, dots: 0.5, wicket: 3, extra: 4 },
    Conditions { deliveries: 32, side: 4, bowlers: 4, dots: 0.5, wicket: 15, extra: 30 },
  )
  conditions.deliveries -= rng.below(8)
  var page = scorer.play(edit rng, conditions).page
  page.forget(edit rng, 0.8)
  if each(false, true) { miscopy(edit page, edit rng) }

  fits = model.all_fits(page)
  if fits.is_empty() {
    expect convert(page) fails reconstruct.DoesNotAddUp { .. } | search.NoFit { .. }
    return
  }

  found = convert(page)
  expect fits.has(found.map(each => each.row()))
  for at, each in found {
    expect each.inferred == Field.all.filter(field => {
      fits.any(rows => rows[at][Int(field)] != fits[0][at][Int(field)])
    })
  }
}
