// The situations that a replay can start from. Each is added up from the printed records alone.
import json { Json }
import ./cricket { How, balls_per_over }
import ./moments
import ./records { Record, Score }
import ./scorebook { Book }
import ./spread { BatterField, BowlerField, Doubts, Key }

pub data BatterLine { name: Text, status: Text, runs: Int, balls: Int, inferred: List<BatterField> }

pub data BowlerLine {
  name: Text,
  balls: Int,
  maidens: Int,
  runs: Int,
  wickets: Int,
  inferred: List<BowlerField>,
}

// `next` is the number of the record that's bowled next.
pub data Playable {
  at: Text,
  next: Int,
  score: Score,
  needed: Int?,
  balls_left: Int?,
  bowler: Text,
  striker: Text,
  non_striker: Text,
  batters: List<BatterLine>,
  bowlers: List<BowlerLine>,
  inferred: List<Key>,
}

pub Playable is Json { writes_null = true }

// What the records so far give one batter.
data Batting { name: Text, left: How? = none, runs: Int = 0, balls: Int = 0 }

fn Batting.add(edit self, record: Record) {
  if record.striker == @name {
    @runs += record.bat_runs
    @balls += Int(record.call != :wide)
  }

  if record.out is some(out) and out.batter == @name { @left = out.how }
  if record.also_out is some(some(out)) and out.batter == @name { @left = out.how }
}

fn Batting.line(self, next: Record, inferred: [BatterField]) -> BatterLine {
  is_in = next.striker == @name or next.non_striker == @name
  status = if @left is some(how) { how.name } else if is_in { "in" } else { "to_come" }
  BatterLine { name: @name, status, runs: @runs, balls: @balls, inferred }
}

// What the records so far give one bowler.
data Bowling {
  name: Text,
  balls: Int = 0,
  maidens: Int = 0,
  runs: Int = 0,
  wickets: Int = 0,
  over: Int = 0,      // the latest that they've begun
  dots: Int? = none,  // its balls so far, while it could still be a maiden
}

fn Bowling.add(edit self, record: Record) {
  if record.bowler != @name { return }
  charged = record.bat_runs + record.extras.wides + record.extras.no_balls
  @balls += Int(record.call == :fair)
  @runs += charged
  @wickets += Int(record.out is some(out) and out.how.is_bowlers)

  if record.over != @over { (@over, @dots) = (record.over, 0) }
  @dots = if @dots is some(dots) and record.call == :fair and charged == 0 {
    dots + 1
  } else {
    none
  }

  if @dots == balls_per_over { @maidens += 1 }
}

fn Bowling.line(self, inferred: [BowlerField]) -> BowlerLine {
  BowlerLine {
    name: @name,
    balls: @balls,
    maidens: @maidens,
    runs: @runs,
    wickets: @wickets,
    inferred,
  }
}

// The situation at each moment in `doubts`, in order.
pub fn from_records(
  book: Book,
  records: [Record],
  doubts: Map<moments.Index, Doubts>,
) -> List<Playable> {
  var batters = book.batters.map(batter => Batting { name: batter.name })
  var bowlers = book.bowlers.map(bowler => Bowling { name: bowler.name })
  var found = List<Playable>(), moment: moments.Index = 0
  for at, record in records {
    if (at == 0 or records[at - 1].call == :fair) and doubts.get(moment) is some(marks) {
      found.push(playable(book, moment, record, batters, bowlers, marks))
    }

    for edit batter in batters { batter.add(record) }
    for edit bowler in bowlers { bowler.add(record) }
    moment += Int(record.call == :fair)
  }

  found
}

fn playable(
  book: Book,
  moment: moments.Index,
  next: Record,
  batters: [Batting],
  bowlers: [Bowling],
  doubts: Doubts,
) -> Playable {
  Playable {
    at: moments.name(moment),
    next: next.number,
    score: next.score,
    needed: book.target.map(target => target - next.score.runs),
    balls_left: book.allowance.map(allowance => Int(allowance.overs) * balls_per_over - moment),
    bowler: next.bowler,
    striker: next.striker,
    non_striker: next.non_striker,
    batters: List.filled_by(batters.size, at => batters[at].line(next, doubts.batters[at])),
    bowlers: List.filled_by(bowlers.size, at => bowlers[at].line(doubts.bowlers[at])),
    inferred: doubts.keys,
  }
}
