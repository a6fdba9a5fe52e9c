// The records that the game reads.
part proofs/records

import json { Json }
import ./cricket { Call, Delivery, Extras, How, Innings, Runs }
import ./doubt { Field }
import ./promises
import ./reconstruct { Reconstruction }
import ./scorebook { Batter, Book }
import ./situations { Playable }
import ./verify { names_players_in }

pub data Score { runs: Int, wickets: Int }
pub data Out { batter: Text, how: How }

// `score` is the score as the bowler runs in. `inferred` names the fields that are a guess.
pub data Record {
  number: Int,
  over: Int,
  ball: Int,
  score: Score,
  bowler: Text,
  striker: Text,
  non_striker: Text,
  call: Call,
  bat_runs: Int,
  extras: Extras,
  out: Out?,
  also_out: Out??,  // With a plain `Out?`, none would be written as null, and not left out.
  inferred: List<Field>,
}

// An unbroken run of records that each have something inferred, by their numbers.
pub data Stretch { first: Int, last: Int, inferred: List<Field> }

pub data Report { total: Score, deliveries: List<Record>, inferred_stretches: List<Stretch> }

Score is Json
Record is Json { writes_null = true }
Stretch is Json

pub fn report(book: Book, found: Reconstruction) -> Report {
  proved require book.has_distinct_names(), verify.adds_up(book, found.innings.deliveries)
  claim promises.give_total(result.deliveries, book.total)
  claim every batter in book.batters { promises.give_runs(result.deliveries, batter) }
  claim every batter in book.batters { promises.give_balls(result.deliveries, batter) }
  claim every bowler in book.bowlers { promises.give_figures(result.deliveries, bowler) }
  claim promises.give_extras(result.deliveries, book)
  claim result.total.runs == book.total.runs and result.total.wickets == book.total.wickets
  claim promises.leavers_stay_away(result.deliveries)
  claim every each in result.deliveries { promises.leaver_was_in(each) }
  claim every each in result.deliveries { promises.names_leavers(each, book) }
  claim promises.all_resume_after_a_break(result.deliveries, book)
  claim every each in result.deliveries { promises.is_within_chase(each, book) }
  claim every each in result.deliveries { promises.is_out_to_a_live_ball(each, book) }
  claim promises.bowlers_take_turns(result.deliveries)
  claim every at, each in result.deliveries {
    promises.carries_on_from(result.deliveries[..at], each)
  }

  claim every at in 1..result.deliveries.size {
    promises.ends_follow(result.deliveries[at - 1], result.deliveries[at])
  }

  // Each record shows the delivery that its inferred fields were worked out on.
  claim result.deliveries.size == found.choices.size
  claim every at, choice in found.choices {
    shows(book, result.deliveries[at], choice.delivery)
      and result.deliveries[at].inferred == choice.inferred
  }

  var deliveries = List<Record>()
  for at, delivery in found.innings.deliveries {
    invariant all_show(book, deliveries, found.innings.deliveries[..at])

    deliveries.push(record(book, at + 1, delivery, found.choices[at].inferred))
  }

  proof extras_carry_over(book, deliveries, found.innings.deliveries)
  proof total_carries_over(book, deliveries, found.innings.deliveries)
  proof resumptions_carry_over(book, deliveries, found.innings.deliveries)
  prove every index, batter in book.batters { promises.give_runs(deliveries, batter) } by {
    runs_carry_over(book, deliveries, found.innings.deliveries, index)
  }

  prove every index, batter in book.batters { promises.give_balls(deliveries, batter) } by {
    balls_carry_over(book, deliveries, found.innings.deliveries, index)
  }

  prove every index, bowler in book.bowlers { promises.give_figures(deliveries, bowler) } by {
    figures_carry_over(book, deliveries, found.innings.deliveries, index)
  }

  // The claim holds without this step, but takes a long search.
  prove every at, each in deliveries { promises.carries_on_from(deliveries[..at], each) } by {
    counts_carry_over(book, deliveries, found.innings, at)
  }

  end = found.innings.now
  Report {
    total: Score { runs: end.runs, wickets: end.wickets },
    inferred_stretches: stretches(deliveries),
    deliveries,
  }
}

fn record(book: Book, number: Int, delivery: Delivery, inferred: [Field]) -> Record {
  Delivery { before, play } = delivery
  Record {
    number,
    over: before.over(),
    ball: before.ball(),
    score: Score { runs: before.runs, wickets: before.wickets },
    bowler: book.bowlers[play.bowler].name,
    striker: book.batters[before.striker].name,
    non_striker: book.batters[before.non_striker].name,
    call: play.call,
    bat_runs: play.runs_for(:bat),
    extras: play.extras(),
    out: play.exit.map(exit => Out {
      batter: book.batters[before.batter(exit.who)].name,
      how: exit.how,
    }),
    also_out: if play.exit is some(exit) and exit.partner is some(how) {
      Out { batter: book.batters[before.batter(exit.who.other())].name, how }
    } else {
      none
    },
    inferred,
  }
}

// A batter is never at the crease with himself, and one who was dismissed never resumes. `report`
// is proved to give records like these.
pub proof fn two_lines_are_one_person(book: Book, records: [Record], first: Batter, again: Batter) {
  require promises.resumes_after_a_break(records, first, again), promises.leavers_stay_away(records)
  require every each in records {
    promises.names_leavers(each, book) and promises.leaver_was_in(each)
  }

  claim every each in records {
    not (promises.is_at_crease(first.name, each) and promises.is_at_crease(again.name, each))
  }

  claim every each in records {
    every how: How {
      if promises.leaves(first.name, how, each) { how == :retired }
    }
  }
}

// No part of a record escapes the comparison: if no field is said to differ between two
// deliveries, the game couldn't tell their records apart.
pub proof fn every_difference_is_a_field(book: Book, number: Int, a: Delivery, b: Delivery) {
  require names_players_in(book, a), names_players_in(book, b)
  require Field.all.all(field => not doubt.differs(field, a, b))
  claim record(book, number, a, []) == record(book, number, b, [])
}

// A difference is put down to the field that shows it, and to no other.
pub proof fn each_field_means_its_name(book: Book, field: Field, a: Delivery, b: Delivery) {
  require book.has_distinct_names(), names_players_in(book, a), names_players_in(book, b)
  claim doubt.differs(field, a, b)
    == shows_difference(field, record(book, 1, a, []), record(book, 1, b, []))
}

spec fn shows_difference(field: Field, a: Record, b: Record) -> Bool {
  match field {
    :over => a.over != b.over
    :ball => a.ball != b.ball
    :score => a.score != b.score
    :bowler => a.bowler != b.bowler
    :striker => a.striker != b.striker
    :non_striker => a.non_striker != b.non_striker
    :call => a.call != b.call
    :bat_runs => a.bat_runs != b.bat_runs
    :extras => a.extras != b.extras
    :out => a.out != b.out or a.also_out != b.also_out
  }
}

fn stretches(deliveries: [Record]) -> List<Stretch> {
  deliveries.chunks_by(each => each.inferred.is_empty()).filter_map(run => {
    inferred = Field.all.filter(field => run.any(each => each.inferred.has(field)))
    if inferred.is_empty() { return none }
    Stretch { first: run[0].number, last: run[run.size - 1].number, inferred }
  })
}

// Each record and situation has a line of its own, so that two conversions can be compared with
// diff. `playable` is none if no situation was asked for.
pub fn Report.json(self, playable: List<Playable>? = none) -> Text {
  deliveries = json_lines(@deliveries.map(each => json.encode(each)))
  doubtful = json_lines(@inferred_stretches.map(each => json.encode(each)))
  last_key = if playable is some(list) {
    ",\n  \"situations\": {json_lines(list.map(each => json.encode(each)))}"
  } else {
    ""
  }

  """
    \{
      "total": {json.encode(@total)},
      "deliveries": {deliveries},
      "inferred_stretches": {doubtful}{last_key}
    }

    """
}

fn json_lines(items: [Text]) -> Text {
  if items.is_empty() { "[]" } else { "[\n    {items.join(",\n    ")}\n  ]" }
}
