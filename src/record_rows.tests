// Puts the program's records in the models' terms, for tests.
import ./doubt { Field }
import ./records { Record }
import ./scorer { Extras, Leaver, Row, Score }

pub fn of(record: Record) -> Row {
  Row {
    over: record.over,
    ball: record.ball,
    score: Score { runs: record.score.runs, wickets: record.score.wickets },
    bowler: record.bowler,
    striker: record.striker,
    non_striker: record.non_striker,
    call: match record.call {
      :fair => :fair
      :wide => :wide
      :no_ball => :no_ball
    },
    bat_runs: record.bat_runs,
    extras: Extras {
      wides: record.extras.wides,
      no_balls: record.extras.no_balls,
      byes: record.extras.byes,
      leg_byes: record.extras.leg_byes,
      penalties: record.extras.penalties,
    },
    leavers: [record.out, record.also_out else none].filter_map(out => out.map(it => Leaver {
      batter: it.batter,
      how: it.how.words,
    })),
  }
}

// Whether two rows agree on a field that can be marked as inferred.
pub fn agree(field: Field, a: Row, b: Row) -> Bool {
  match field {
    :over => a.over == b.over
    :ball => a.ball == b.ball
    :score => a.score == b.score
    :bowler => a.bowler == b.bowler
    :striker => a.striker == b.striker
    :non_striker => a.non_striker == b.non_striker
    :call => a.call == b.call
    :bat_runs => a.bat_runs == b.bat_runs
    :extras => a.extras == b.extras
    :out => a.leavers == b.leavers
  }
}
