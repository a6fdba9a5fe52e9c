// Puts the program's records in the models' terms, for tests.
import ./records { Record }

// The values of a record's fields, in the order of `Field` and as the scorer writes them.
pub fn of(record: Record) -> List<Text> {
  [
    "{record.over}",
    "{record.ball}",
    "{record.score.runs}/{record.score.wickets}",
    record.bowler,
    record.striker,
    record.non_striker,
    record.call.name,
    "{record.bat_runs}",
    "{[record.extras.wides, record.extras.no_balls, record.extras.byes, record.extras.leg_byes, record.extras.penalties]}",
    [record.out, record.also_out else none]
      .filter_map(out => out.map(it => "{it.batter} {it.how.words}"))
      .join(" and "),
  ]
}
