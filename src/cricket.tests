const dot = Play { bowler: 0 }

// Bowlers 0 and 1 bowl the plays, an over each in turn.
fn played(plays: [Play]) -> Innings {
  var innings = Innings.new()
  for play in plays {
    innings.bowl(Play { ..play, bowler: (innings.now.over() - 1) % 2 })
  }

  innings
}

fn strikers(plays: [Play]) -> List<Int> {
  played(plays).deliveries.map(delivery => Int(delivery.before.striker))
}

test "odd runs swap the batters, however they're scored" {
  play = Play { ..dot, call: :no_ball, runs: 3, credit: each(Credit.all) }
  expect strikers([play, Play { ..dot, runs: 4 }, dot]) == [0, 1, 1]
}

test "the penalty for a wide isn't a run that the batters take" {
  expect strikers([Play { ..dot, call: :wide }, dot]) == [0, 0]
}

test "the bowling changes ends after six valid balls" {
  again = Play { ..dot, call: each(:wide, :no_ball) }
  expect strikers([dot, dot, dot, dot, dot, again, dot, dot]) == [0, 0, 0, 0, 0, 0, 0, 1]
}

test "a single from the last ball keeps the strike" {
  expect strikers([dot, dot, dot, dot, dot, Play { ..dot, runs: 1 }, dot]) == [0, 0, 0, 0, 0, 0, 0]
}

test "a new batter takes the empty end" {
  bowled = Play { ..dot, exit: Exit { who: :striker, how: :bowled } }
  crossed = Play { ..dot, exit: Exit { who: :striker, how: :caught, has_crossed: true } }
  run_out = Play { ..dot, runs: 1, exit: Exit { who: :non_striker, how: :run_out } }
  expect strikers([bowled, crossed, run_out, dot]) == [0, 2, 1, 4]
}

test "byes count for the team and not against the bowler" {
  play = Play { ..dot, call: :no_ball, runs: 4, credit: each(:byes, :leg_byes) }
  expect play.team_runs() == 5 and play.runs_conceded() == 1
}

test "a retirement isn't a wicket" {
  play = Play { ..dot, exit: Exit { who: :striker, how: :retired } }
  expect Situation {}.after(play) == Situation { valid_balls: 1, striker: 2 }
}

test "when both batters leave, the next two come in, and each wicket counts" {
  exit = Exit { who: :non_striker, how: :run_out, partner: :retired_out }
  expect Situation {}.after(Play { ..dot, exit })
    == Situation { valid_balls: 1, wickets: 2, striker: 3, non_striker: 2 }
  expect Situation {}.after(Play {
    ..dot,
    exit: Exit { ..exit, has_crossed: true, partner: :retired },
  }) == Situation { valid_balls: 1, wickets: 1, striker: 2, non_striker: 3 }
}

test "who is at which end after a batter leaves" {
  (who, runs, has_crossed, ends) = each(
    (Role.striker, 0, false, (2, 1)),
    (Role.striker, 0, true, (1, 2)),
    (Role.striker, 1, false, (1, 2)),
    (Role.striker, 1, true, (2, 1)),
    (Role.non_striker, 0, false, (0, 2)),
    (Role.non_striker, 0, true, (2, 0)),
    (Role.non_striker, 1, false, (2, 0)),
    (Role.non_striker, 1, true, (0, 2)),
  )
  play = Play { ..dot, runs, exit: Exit { who, how: :run_out, has_crossed } }
  mid_over = Situation { valid_balls: 4 }.after(play)
  expect (Int(mid_over.striker), Int(mid_over.non_striker)) == ends
  new_over = Situation { valid_balls: 5 }.after(play)
  expect (Int(new_over.non_striker), Int(new_over.striker)) == ends
}

test "a bowler finishes the over, and then somebody else bowls" {
  (dots, wides, allowed) = each(
    (0, 0, [true, true, true]),
    (0, 1, [true, false, false]),
    (5, 1, [true, false, false]),
    (6, 0, [false, true, true]),
    (6, 1, [false, true, false]),
    (12, 0, [true, false, true]),
  )
  innings = played(List.filled(dots, dot) + List.filled(wides, Play { ..dot, call: :wide }))
  expect [innings.may_bowl(0), innings.may_bowl(1), innings.may_bowl(2)] == allowed
}
