// What the game can rely on, worded from the records alone. records.report and
// situations.from_records are proved to keep these. They share no arithmetic with the code that
// writes or checks the deliveries.
import ./cricket { How }
import ./records { Out, Record }
import ./scorebook { Batter, Book, Bowler, Total }
import ./situations { BatterLine, BowlerLine, Playable }

// What one record says.

pub spec fn charged(record: Record) -> Int {
  record.bat_runs + record.extras.wides + record.extras.no_balls
}

pub spec fn scored(record: Record) -> Int {
  charged(record) + record.extras.byes + record.extras.leg_byes + record.extras.penalties
}

// Nobody takes penalty runs, or the one for a wide or a no-ball.
pub spec fn runs_taken(record: Record) -> Int {
  scored(record) - record.extras.penalties - Int(record.call != :fair)
}

pub spec fn also_out(record: Record) -> Out? { record.also_out else none }

pub spec fn wickets(record: Record) -> Int {
  Int(record.out is some(out) and out.how != :retired)
    + Int(also_out(record) is some(also) and also.how != :retired)
}

pub spec fn is_bowlers_wicket(record: Record) -> Bool {
  record.out is some(out) and out.how is :bowled | :caught | :lbw | :stumped | :hit_wicket
}

pub spec fn is_at_crease(name: Str, record: Record) -> Bool {
  record.striker == name or record.non_striker == name
}

pub spec fn leaves(name: Str, how: How, record: Record) -> Bool {
  (record.out is some(out) and out.batter == name and out.how == how)
    or (also_out(record) is some(also) and also.batter == name and also.how == how)
}

// What several records come to.

pub spec fn valid_balls(records: [Record]) -> Int { records.count(each => each.call == :fair) }

pub spec fn runs_of(name: Str, records: [Record]) -> Int {
  records.sum(each => if each.striker == name { each.bat_runs } else { 0 })
}

pub spec fn balls_faced(name: Str, records: [Record]) -> Int {
  records.count(each => each.striker == name and each.call is :fair | :no_ball)
}

pub spec fn how_left(name: Str, records: [Record]) -> How? {
  last = records.last() else return none
  if also_out(last) is some(also) and also.batter == name { return also.how }
  if last.out is some(out) and out.batter == name { return out.how }
  how_left(name, records[..records.size - 1])
}

pub spec fn bowled_by(name: Str, records: [Record]) -> [Record] {
  records.filter(each => each.bowler == name)
}

pub spec fn maidens(bowled: [Record]) -> Int {
  bowled.chunks_by(each => each.over).count(is_maiden)
}

pub spec fn is_maiden(over: [Record]) -> Bool {
  over.size == 6 and every each in over { each.call == :fair and charged(each) == 0 }
}

// The records give the book's figures.

pub spec fn give_total(records: [Record], total: Total) -> Bool {
  records.sum(scored) == total.runs and records.sum(wickets) == total.wickets
}

pub spec fn give_runs(records: [Record], batter: Batter) -> Bool {
  runs_of(batter.name, records) == batter.runs
}

pub spec fn give_balls(records: [Record], batter: Batter) -> Bool {
  if batter.balls is some(balls) { balls_faced(batter.name, records) == balls }
}

// Each extra is in its own column, and the byes, leg byes and penalty runs come as the book lists
// them.
pub spec fn give_extras(records: [Record], book: Book) -> Bool {
  records.map(each => each.extras.byes).filter(runs => runs > 0) == book.byes.map(runs => Int(runs))
    and records.map(each => each.extras.leg_byes).filter(runs => runs > 0)
      == book.leg_byes.map(runs => Int(runs))
    and records.map(each => each.extras.penalties).filter(runs => runs > 0)
      == book.penalties.map(runs => Int(runs))
    and every each in records {
      (each.extras.wides > 0) == (each.call == :wide)
        and (each.extras.no_balls > 0) == (each.call == :no_ball)
    }
}

pub spec fn give_figures(records: [Record], bowler: Bowler) -> Bool {
  bowled = bowled_by(bowler.name, records)
  valid_balls(bowled) == bowler.figures.valid_balls
    and maidens(bowled) == bowler.figures.maidens
    and bowled.sum(charged) == bowler.figures.runs
    and bowled.count(is_bowlers_wicket) == bowler.figures.wickets
}

// The records follow the laws.

// A record has the number, the over, the ball and the score that the `earlier` ones come to. So a
// wide or a no-ball never counts toward the six, and a replay can start from any record.
pub spec fn carries_on_from(earlier: [Record], record: Record) -> Bool {
  record.number == earlier.size + 1
    and record.over == valid_balls(earlier) / 6 + 1
    and record.ball == valid_balls(earlier) % 6 + 1
    and record.score.runs == earlier.sum(scored)
    and record.score.wickets == earlier.sum(wickets)
}

pub spec fn bowlers_take_turns(records: [Record]) -> Bool {
  every a in records {
    every b in records {
      (if b.over == a.over { b.bowler == a.bowler })
        and (if b.over == a.over + 1 { b.bowler != a.bowler })
    }
  }
}

// A batter who isn't out is still in for the next ball. Their end is settled by the runs and the
// over, unless the two may have crossed as the other was caught, run out or obstructing.
// Penalty runs aren't run, so they have no say in it.
pub spec fn ends_follow(record: Record, next: Record) -> Bool {
  swaps = (runs_taken(record) % 2 == 1) != (next.over != record.over)
  may_have_crossed = record.out is some(out) and out.how is :caught | :run_out | :obstructing
  every name in [record.striker, record.non_striker] {
    if record.out?.batter != name and also_out(record)?.batter != name {
      is_at_crease(name, next)
        and (may_have_crossed or (next.striker == name) == ((record.striker == name) != swaps))
    }
  }
}

// No ball is bowled after the last over that's allowed, or once the match is won.
pub spec fn is_within_chase(record: Record, book: Book) -> Bool {
  (if book.allowance is some(allowance) { record.over <= allowance.overs })
    and (if book.target is some(target) { record.score.runs < target })
}

// Nobody is run out, or out obstructing, on a boundary or the winning ball.
pub spec fn is_out_to_a_live_ball(record: Record, book: Book) -> Bool {
  every leaver in [record.out, also_out(record)] {
    if leaver is some(out) and out.how is :run_out | :obstructing {
      runs_taken(record) < 4
        and (if book.target is some(target) { record.score.runs + scored(record) < target })
    }
  }
}

pub spec fn leaver_was_in(record: Record) -> Bool {
  if record.out is some(out) { is_at_crease(out.batter, record) }
}

// `also_out` is never null. It names the other batter at the crease, who retired. If both did, it
// names the later in the batting order.
pub spec fn names_leavers(record: Record, book: Book) -> Bool {
  second = record.also_out else return true
  also = second else return false
  out = record.out else return false
  also.how is :retired | :retired_out
    and is_at_crease(out.batter, record)
    and is_at_crease(also.batter, record)
    and out.batter != also.batter
    and (out.how is not :retired | :retired_out or every later in 0..book.batters.size {
      every earlier in 0..later {
        book.batters[earlier].name != also.batter or book.batters[later].name != out.batter
      }
    })
}

// A batter who has left, whether dismissed or retired, is never at the crease again by that name.
pub spec fn leavers_stay_away(records: [Record]) -> Bool {
  every later in 0..records.size {
    every earlier in 0..later {
      (if records[earlier].out is some(out) { not is_at_crease(out.batter, records[later]) })
        and (if also_out(records[earlier]) is some(also) {
          not is_at_crease(also.batter, records[later])
        })
    }
  }
}

pub spec fn all_resume_after_a_break(records: [Record], book: Book) -> Bool {
  every again in book.batters {
    every first in book.batters {
      if again.name == first.name + " (resumed)" { resumes_after_a_break(records, first, again) }
    }
  }
}

// A batter's resumed line isn't at the crease until they've retired and then missed a delivery.
pub spec fn resumes_after_a_break(records: [Record], first: Batter, again: Batter) -> Bool {
  any missed in 1..records.size {
    leaves(first.name, :retired, records[missed - 1])
      and every at in 0..missed + 1 { not is_at_crease(again.name, records[at]) }
  }
}

// The situations follow the records.

// Whether the record at `at` comes at the start, or straight after a valid ball.
pub spec fn follows_a_moment(records: [Record], at: Int) -> Bool {
  0 <= at < records.size and (at == 0 or records[at - 1].call == :fair)
}

// A situation is exactly what the records before `next` come to.
pub spec fn sums_up(now: Playable, records: [Record], book: Book) -> Bool {
  if not follows_a_moment(records, now.next - 1) { return false }
  earlier = records[..now.next - 1]
  next = records[now.next - 1]
  now.at == "{valid_balls(earlier) / 6}.{valid_balls(earlier) % 6}"
    and now.score.runs == earlier.sum(scored)
    and now.score.wickets == earlier.sum(wickets)
    and (if book.target is some(target) {
      now.needed == target - earlier.sum(scored)
    } else {
      now.needed is none
    })
    and (if book.allowance is some(allowance) {
      now.balls_left == allowance.overs * 6 - valid_balls(earlier)
    } else {
      now.balls_left is none
    })
    and now.bowler == next.bowler
    and now.striker == next.striker
    and now.non_striker == next.non_striker
    and now.batters.size == book.batters.size
    and now.bowlers.size == book.bowlers.size
    and (every at, line in now.batters {
      line.name == book.batters[at].name and sums_up_batter(line, earlier, next)
    })
    and (every at, line in now.bowlers {
      line.name == book.bowlers[at].name and sums_up_bowler(line, earlier)
    })
}

pub spec fn sums_up_batter(line: BatterLine, earlier: [Record], next: Record) -> Bool {
  line.runs == runs_of(line.name, earlier)
    and line.balls == balls_faced(line.name, earlier)
    and if how_left(line.name, earlier) is some(how) {
      line.status == how.name
    } else if is_at_crease(line.name, next) {
      line.status == "in"
    } else {
      line.status == "to_come"
    }
}

pub spec fn sums_up_bowler(line: BowlerLine, earlier: [Record]) -> Bool {
  bowled = bowled_by(line.name, earlier)
  line.balls == valid_balls(bowled)
    and line.maidens == maidens(bowled)
    and line.runs == bowled.sum(charged)
    and line.wickets == bowled.count(is_bowlers_wicket)
}
