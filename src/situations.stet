// The situations that a replay can start from. Each is added up from the printed records alone.
part proofs/situations

import json { Json }
import ./cricket { How, balls_per_over }
import ./doubt { BatterField, BowlerField, Doubts, Key }
import ./moments
import ./promises
import ./records { Record, Score }
import ./scorebook { Book }

pub data BatterLine { name: Text, status: Text, runs: Int, balls: Int, inferred: List<BatterField> }

pub data BowlerLine {
  name: Text,
  balls: Int,
  maidens: Int,
  runs: Int,
  wickets: Int,
  inferred: List<BowlerField>,
}

// `next` is the number of the record that's bowled next.
pub data Playable {
  at: Text,
  next: Int,
  score: Score,
  needed: Int?,
  balls_left: Int?,
  bowler: Text,
  striker: Text,
  non_striker: Text,
  batters: List<BatterLine>,
  bowlers: List<BowlerLine>,
  inferred: List<Key>,
}

pub Playable is Json { writes_null = true }

// What the records so far give one batter.
data Batting { left: How? = none, runs: Int = 0, balls: Int = 0 }

fn Batting.after(self, name: Str, record: Record) -> Batting {
  var next = self
  if record.striker == name {
    next.runs += record.bat_runs
    next.balls += Int(record.call != :wide)
  }

  if record.out is some(out) and out.batter == name { next.left = out.how }
  if record.also_out is some(some(out)) and out.batter == name { next.left = out.how }
  next
}

fn Batting.line(self, name: Str, next: Record, inferred: [BatterField]) -> BatterLine {
  is_in = next.striker == name or next.non_striker == name
  status = if @left is some(how) { how.name } else if is_in { "in" } else { "to_come" }
  BatterLine { name, status, runs: @runs, balls: @balls, inferred }
}

// What the records so far give one bowler.
data Bowling {
  balls: Int = 0,
  maidens: Int = 0,
  runs: Int = 0,
  wickets: Int = 0,
  over: Int = 0,      // the latest that they've begun
  dots: Int? = none,  // its balls so far, while it could still be a maiden
}

fn Bowling.after(self, name: Str, record: Record) -> Bowling {
  if record.bowler != name { return self }
  charged = record.bat_runs + record.extras.wides + record.extras.no_balls
  earlier: Int? = if record.over == @over { @dots } else { 0 }
  dots: Int? = if earlier is some(count) and record.call == :fair and charged == 0 {
    count + 1
  } else {
    none
  }

  Bowling {
    balls: @balls + Int(record.call == :fair),
    maidens: @maidens + Int(dots == balls_per_over),
    runs: @runs + charged,
    wickets: @wickets + Int(record.out is some(out) and out.how.is_bowlers),
    over: record.over,
    dots,
  }
}

fn Bowling.line(self, name: Str, inferred: [BowlerField]) -> BowlerLine {
  BowlerLine { name, balls: @balls, maidens: @maidens, runs: @runs, wickets: @wickets, inferred }
}

// Everyone's figures, in the book's order.
data Card { batters: List<Batting>, bowlers: List<Bowling> }

// Takes the card past the record at `done`.
fn Card.add(edit self, book: Book, records: [Record], done: Size) {
  proved require done < records.size, promises.carries_on_from(records[..done], records[done])
  proved require is_card_of(self, book, records[..done])
  claim is_card_of(self, book, records[..done + 1])

  for index, edit batting in @batters {
    invariant every at in 0..index {
      is_batting_of(@batters[at], book.batters[at].name, records[..done + 1])
    }

    batting = batting.after(book.batters[index].name, records[done])
  }

  for index, edit bowling in @bowlers {
    invariant every at in 0..index {
      is_bowling_of(@bowlers[at], book.bowlers[at].name, records[..done + 1])
    }

    next = bowling.after(book.bowlers[index].name, records[done])
    proof bowling_carries_on(bowling, next, book.bowlers[index].name, records, done)
    bowling = next
  }
}

// The situation at each moment in `doubts`, in order.
pub fn from_records(
  book: Book,
  records: [Record],
  doubts: Map<moments.Index, Doubts>,
) -> List<Playable> {
  proved require every at, each in records { promises.carries_on_from(records[..at], each) }
  claim every now in result { promises.sums_up(now, records, book) }

  // Each moment in `doubts` has one situation, which has that moment's marks.
  claim every now in result { is_marked_from(now, records, doubts) }
  claim every later in 1..result.size { result[later - 1].next < result[later].next }
  claim has_each_moment(result, records, doubts, records.size)

  var card = Card {
    batters: List.filled(book.batters.size, Batting {}),
    bowlers: List.filled(book.bowlers.size, Bowling {}),
  }

  var found = List<Playable>(), moment: moments.Index = 0
  for at, record in records {
    invariant is_card_of(card, book, records[..at])
    invariant moment == promises.valid_balls(records[..at])
    invariant every now in found { promises.sums_up(now, records, book) }
    invariant every now in found { is_marked_from(now, records, doubts) and now.next <= at }
    invariant has_each_moment(found, records, doubts, at)

    if (at == 0 or records[at - 1].call == :fair) and doubts.get(moment) is some(marks) {
      found.push(card.playable(book, moment, record, marks))
    }

    card.add(book, records, at)
    moment += Int(record.call == :fair)
  }

  found
}

spec fn is_marked_from(
  now: Playable,
  records: [Record],
  doubts: Map<moments.Index, Doubts>,
) -> Bool {
  1 <= now.next <= records.size
    and doubts.get(promises.valid_balls(records[..now.next - 1])) is some(marks)
    and now.inferred == marks.keys
    and (every at, line in now.batters { marks.batters.get(at) == line.inferred })
    and (every at, line in now.bowlers { marks.bowlers.get(at) == line.inferred })
}

spec fn has_each_moment(
  found: [Playable],
  records: [Record],
  doubts: Map<moments.Index, Doubts>,
  done: Int,
) -> Bool {
  every at in 0..done {
    if promises.follows_a_moment(records, at) and doubts.has(promises.valid_balls(records[..at])) {
      any now in found { now.next == at + 1 }
    }
  }
}

fn Card.playable(
  self,
  book: Book,
  moment: moments.Index,
  next: Record,
  doubts: Doubts,
) -> Playable {
  Playable {
    at: moments.name(moment),
    next: next.number,
    score: next.score,
    needed: book.target.map(target => target - next.score.runs),
    balls_left: book.allowance.map(allowance => Int(allowance.overs) * balls_per_over - moment),
    bowler: next.bowler,
    striker: next.striker,
    non_striker: next.non_striker,
    batters: List.filled_by(
      @batters.size,
      at => @batters[at].line(book.batters[at].name, next, doubts.batters[at]),
    ),
    bowlers: List.filled_by(
      @bowlers.size,
      at => @bowlers[at].line(book.bowlers[at].name, doubts.bowlers[at]),
    ),
    inferred: doubts.keys,
  }
}

// A game that starts from a situation, and plays the rest of the records, ends with the book's own
// figures. records.report is proved to give records like these.
pub proof fn playing_on_ends_with_the_book(book: Book, records: [Record], now: Playable) {
  require promises.sums_up(now, records, book), promises.give_total(records, book.total)
  require every batter in book.batters { promises.give_runs(records, batter) }
  require every bowler in book.bowlers { promises.give_figures(records, bowler) }

  spec rest = records[now.next - 1..]
  claim now.score.runs + rest.sum(promises.scored) == book.total.runs
  claim now.score.wickets + rest.sum(promises.wickets) == book.total.wickets
  claim every at, line in now.batters {
    line.runs + promises.runs_of(line.name, rest) == book.batters[at].runs
  }

  claim every at, line in now.bowlers {
    bowled = promises.bowled_by(line.name, rest)
    figures = book.bowlers[at].figures
    line.balls + promises.valid_balls(bowled) == figures.valid_balls
      and line.runs + bowled.sum(promises.charged) == figures.runs
      and line.wickets + bowled.count(promises.is_bowlers_wicket) == figures.wickets
  }

  prove identical(records, records[..now.next - 1] + rest)
}

// A batter who has left has the book's own balls faced. Anyone else has no more than those, and
// gets the rest by playing on.
pub proof fn the_balls_faced_are_the_books(book: Book, records: [Record], now: Playable) {
  require promises.sums_up(now, records, book), promises.leavers_stay_away(records)
  require every batter in book.batters { promises.give_balls(records, batter) }

  spec rest = records[now.next - 1..]
  claim every at, line in now.batters {
    if book.batters[at].balls is some(balls) {
      line.balls + promises.balls_faced(line.name, rest) == balls
        and (line.status == "in" or line.status == "to_come" or line.balls == balls)
    }
  }

  prove identical(records, records[..now.next - 1] + rest)
  prove every line in now.batters {
    if promises.how_left(line.name, records[..now.next - 1]) is not none {
      every each in rest { not promises.is_at_crease(line.name, each) }
    }
  }
}

// A game is never handed a match that's already over, or a batter at the crease who is out.
pub proof fn a_situation_can_be_played(book: Book, records: [Record], now: Playable) {
  require promises.sums_up(now, records, book), promises.leavers_stay_away(records)
  require every at, each in records { promises.carries_on_from(records[..at], each) }
  require every each in records { promises.is_within_chase(each, book) }
  claim if now.needed is some(runs) { runs > 0 }
  claim if now.balls_left is some(balls) { balls > 0 }
  claim every line in now.batters {
    (line.status == "in") == (line.name == now.striker or line.name == now.non_striker)
  }

  prove every line in now.batters {
    if promises.is_at_crease(line.name, records[now.next - 1]) {
      promises.how_left(line.name, records[..now.next - 1]) is none
    }
  }
}
