import random
import ./parse
import ./scorer { Conditions, Page }

fn convert(page: Page) -> List<Record> {
  book = parse.book(page.text())
  report(book, reconstruct.from_book(book)).deliveries
}

// The values of a record's fields, in the order of `Field` and as the scorer writes them.
fn Record.row(self) -> List<Text> {
  [
    "{@over}",
    "{@ball}",
    "{@score.runs}/{@score.wickets}",
    @bowler,
    @striker,
    @non_striker,
    @call.name,
    "{@bat_runs}",
    "{[@extras.wides, @extras.no_balls, @extras.byes, @extras.leg_byes]}",
    if @out is some(out) { "{out.batter} {out.how.words}" } else { "" },
  ]
}

test "a real innings is accepted, and whatever isn't marked is what really happened" {
  var rng = random.new(each(0..20))
  conditions = each(
    Conditions { deliveries: 125, side: 11, bowlers: 6, dots: 0.35, wicket: 12, extra: 15 },
    Conditions { deliveries: 250, side: 11, bowlers: 5, dots: 0.55, wicket: 25, extra: 35 },
  )
  var played = scorer.play(edit rng, conditions)
  played.page.forget(edit rng, each(0.0, 0.5, 1.0))

  found = convert(played.page)
  expect found.size == played.rows.size
  for at, each in found {
    for field in Field.all {
      if not each.inferred.has(field) {
        expect each.row()[Int(field)] == played.rows[at][Int(field)]
      }
    }
  }
}
