import random
import ./convert
import ./made_up { Conditions, eventful }

// The report of an eventful innings of up to 90 deliveries. Seed 0 gives one with none.
fn made_up_report(seed: Int, name: Str = "Batter") -> Report {
  var rng = random.new(seed)
  deliveries = if seed == 0 { 0 } else { rng.below(90) }
  conditions = Conditions { ..eventful, deliveries, together: 4 }
  page = made_up.innings(edit rng, conditions, forgotten: 0.5).page
  convert.to_report(page.text().replace("Batter", name))
}

data Printed is Json { total: Score, deliveries: List<Record>, inferred_stretches: List<Stretch> }

test "the JSON reads back as the report, whatever the players are called" {
  written = made_up_report(each(0..20), each("Batter", `O"Neil \ {Zoë},`, "\u{1b}\u{2028}"))
  Report { total, deliveries, inferred_stretches } = written
  expect json.decode_strict<Printed>(written.json())
    == Printed { total, deliveries, inferred_stretches }
}

test "each way out has its name in the JSON" {
  names = "bowled caught lbw stumped hit_wicket run_out obstructing retired_out retired"
  how = each(How.all)
  out = Record { ..made_up_report(1).deliveries[0], out: Out { batter: "A", how } }
  expect json.encode(out).contains(`"how":"` + names.words().list()[Int(how)] + `"`)
}

test "inferred fields are named in the order that a record has them" {
  expect Field.all.map(field => field.name).join(" ")
    == "over ball score bowler striker non_striker call bat_runs extras out"
}

test "the stretches are the unbroken runs of records with something inferred" {
  found = made_up_report(each(0..60))
  var expected = List<Stretch>()
  for each in found.deliveries {
    if each.inferred.is_empty() { continue }
    if expected.last()?.last != each.number - 1 {
      expected.push(Stretch { first: each.number, last: each.number, inferred: [] })
    }

    edit stretch = expected[expected.size - 1]
    stretch.last = each.number
    for field in each.inferred { stretch.inferred.push_unique(field) }
    stretch.inferred.sort_by(field => Int(field))
  }

  expect found.inferred_stretches == expected
}
