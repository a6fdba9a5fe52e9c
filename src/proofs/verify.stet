// What passing the final check means, in the terms that the records' proofs start from.
part of verify

// The part of the check that the records' own sums are proved from.
pub spec fn adds_up(book: Book, deliveries: [Delivery]) -> Bool {
  (every each in deliveries { names_players_in(book, each) and is_lawful(book, each.play) })
    and (every each in deliveries { names_leavers_in_order(each) })
    and (every each in deliveries { is_in_play(book, each.before) })
    and (every each in deliveries { not is_run_out_after_winning(book, each) })
    and deliveries.sum(each => each.play.team_runs()) == book.total.runs
    and deliveries.sum(each => each.play.wickets()) == book.total.wickets
    and are_scores_of(:byes, deliveries, book.byes)
    and are_scores_of(:leg_byes, deliveries, book.leg_byes)
    and are_awards_of(deliveries, book.penalties)
    and (every index, batter in book.batters { runs_off_bat(index, deliveries) == batter.runs })
    and (every index, batter in book.batters { faces_their_balls(index, batter, deliveries) })
    and (every index, bowler in book.bowlers {
      come_to(deliveries.filter(each => each.play.bowler == index), bowler.figures)
    })
    and all_resume_after_a_break(book, deliveries)
}

pub spec fn are_scores_of(credit: Credit, deliveries: [Delivery], listed: [Runs]) -> Bool {
  deliveries.map(each => each.play.runs_for(credit)).filter(runs => runs > 0) == listed
}

pub spec fn are_awards_of(deliveries: [Delivery], listed: [Runs]) -> Bool {
  deliveries.map(each => each.play.award).filter(runs => runs > 0) == listed
}

pub spec fn runs_off_bat(batter: Int, deliveries: [Delivery]) -> Int {
  deliveries.sum(each => if each.before.striker == batter { each.play.runs_for(:bat) } else { 0 })
}

pub spec fn faces_their_balls(index: Int, batter: Batter, deliveries: [Delivery]) -> Bool {
  if batter.balls is some(balls) { balls_faced(index, deliveries) == balls }
}

pub spec fn come_to(bowled: [Delivery], analysis: Figures) -> Bool {
  bowled.count(each => each.play.call == :fair) == analysis.valid_balls
    and maidens(bowled) == analysis.maidens
    and bowled.sum(each => each.play.runs_conceded()) == analysis.runs
    and bowled.count(each => is_bowlers_wicket(each.play)) == analysis.wickets
}

pub spec fn maidens(bowled: [Delivery]) -> Int {
  bowled.chunks_by(each => each.before.over()).count(concedes_nothing)
}

pub spec fn concedes_nothing(over: [Delivery]) -> Bool {
  over.size == 6 and every each in over { each.play.runs_conceded() == 0 }
}

pub spec fn all_resume_after_a_break(book: Book, deliveries: [Delivery]) -> Bool {
  every again, later in book.batters {
    every first, earlier in book.batters {
      if later.name == earlier.name + " (resumed)" {
        resumes_after_a_break(first, again, deliveries)
      }
    }
  }
}

pub spec fn resumes_after_a_break(first: Int, again: Int, deliveries: [Delivery]) -> Bool {
  any missed in 1..deliveries.size {
    how_left(first, deliveries[missed - 1]) == :retired
      and every at in 0..missed + 1 { deliveries[at].before.next_batter() <= again }
  }
}
