// Why the running figures are those of the records so far.
part of situations

spec fn is_card_of(card: Card, book: Book, earlier: [Record]) -> Bool {
  card.batters.size == book.batters.size
    and card.bowlers.size == book.bowlers.size
    and (every at in 0..card.batters.size {
      is_batting_of(card.batters[at], book.batters[at].name, earlier)
    })
    and (every at in 0..card.bowlers.size {
      is_bowling_of(card.bowlers[at], book.bowlers[at].name, earlier)
    })
}

spec fn is_batting_of(batting: Batting, name: Str, earlier: [Record]) -> Bool {
  batting.runs == promises.runs_of(name, earlier)
    and batting.balls == promises.balls_faced(name, earlier)
    and batting.left == promises.how_left(name, earlier)
}

spec fn is_bowling_of(bowling: Bowling, name: Str, earlier: [Record]) -> Bool {
  bowled = promises.bowled_by(name, earlier)
  bowling.balls == promises.valid_balls(bowled)
    and bowling.maidens == promises.maidens(bowled)
    and bowling.runs == bowled.sum(promises.charged)
    and bowling.wickets == bowled.count(promises.is_bowlers_wicket)
    and bowling.over == (bowled.last()?.over else 0)
    and bowling.dots == dots_in_last_over(bowled)
    // So nothing more is bowled in an over that has had six dots.
    and if bowling.dots is some(dots) {
      (bowling.over - 1) * 6 + dots <= promises.valid_balls(earlier)
    }
}

spec fn last_over_start(bowled: [Record]) -> Int {
  claim if bowled.size > 0 { starts_last_over(bowled, result) } else { result == 0 }

  size = bowled.size
  if size < 2 { return 0 }
  if bowled[size - 2].over != bowled[size - 1].over {
    size - 1
  } else {
    last_over_start(bowled[..size - 1])
  }
}

spec fn starts_last_over(bowled: [Record], start: Int) -> Bool {
  0 <= start < bowled.size
    and (start == 0 or bowled[start - 1].over != bowled[start].over)
    and every at in start..bowled.size { bowled[at].over == bowled[start].over }
}

spec fn dots_in_last_over(bowled: [Record]) -> Int? {
  start = last_over_start(bowled)
  if bowled.size > 0 and every at in start..bowled.size {
    bowled[at].call == :fair and promises.charged(bowled[at]) == 0
  } {
    bowled.size - start
  } else {
    none
  }
}

proof fn bowling_carries_on(
  before: Bowling,
  next: Bowling,
  name: Str,
  records: [Record],
  done: Size,
) {
  require done < records.size, next == before.after(name, records[done])
  require promises.carries_on_from(records[..done], records[done])
  require is_bowling_of(before, name, records[..done])
  claim is_bowling_of(next, name, records[..done + 1])

  spec bowled = promises.bowled_by(name, records[..done + 1])
  if records[done].bowler == name { one_more_ball(bowled) }
}

// What the last record does to its bowler's dots and maidens.
proof fn one_more_ball(bowled: [Record]) {
  require bowled.size > 0

  spec earlier = bowled[..bowled.size - 1]
  spec last = bowled[bowled.size - 1]
  spec is_same_over = earlier.last()?.over == last.over
  claim dots_in_last_over(bowled)
    == if last.call != :fair or promises.charged(last) != 0 {
      none
    } else if not is_same_over {
      some(1)
    } else {
      dots_in_last_over(earlier).map(dots => dots + 1)
    }

  claim promises.maidens(bowled) - Int(dots_in_last_over(bowled) == 6)
    == promises.maidens(earlier) - Int(is_same_over and dots_in_last_over(earlier) == 6)

  spec start = last_over_start(bowled)
  last_over_counts_alone(bowled, start)

  // The same over was the last one before this ball, too.
  if is_same_over { last_over_counts_alone(earlier, start) }
}

proof fn last_over_counts_alone(bowled: [Record], start: Int) {
  require starts_last_over(bowled, start)
  decreases bowled.size
  claim promises.maidens(bowled)
    == promises.maidens(bowled[..start]) + Int(promises.is_maiden(bowled[start..]))

  spec end = bowled.chunks_by(each => each.over)[0].size
  if start == 0 {
    prove end == bowled.size
  } else {
    prove end <= start
    prove bowled[..start].chunks_by(each => each.over)[0].size == end
    last_over_counts_alone(bowled[end..], start - end)
    prove identical(bowled[end..][..start - end], bowled[..start][end..])
    prove identical(bowled[end..][start - end..], bowled[start..])
  }
}
