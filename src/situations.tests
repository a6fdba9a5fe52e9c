import random
import ./convert
import ./made_up { Conditions, eventful }
import ./parse
import ./samples { idle_batters }

test "a moment comes before any wide or no-ball that follows it, even at the end of the innings" {
  found = convert.to_situations("{idle_batters}bowler X | 0.2-0-4-0\n  wd nb . wd . nb\ntotal 4/0")
  expect found.map(each => "{each.at} {each.next} {each.score.runs} {each.batters[0].balls}")
    == ["0.0 1 0 0", "0.1 4 2 2", "0.2 6 3 3"]
}

test "a maiden counts once it's complete, and only what's charged to the bowler spoils it" {
  (first, runs, more, expected) = each(
    (".", 0, "total 0/0", 1),
    ("b2+p5", 0, "byes 2\npenalties 5\ntotal 7/0", 1),
    ("wd .", 1, "total 1/0", 0),
    ("nb .", 1, "total 1/0", 0),
  )
  found = convert.to_situations(
    "{idle_batters}bowler X | 1-{expected}-{runs}-0\n  {first} . . . . .\n"
      + "bowler Y | 0.1-0-0-0\n  .\n{more}"
  )
  expect found.map(each => each.bowlers[0].maidens) == [0, 0, 0, 0, 0, 0, expected]
}

test "what's needed and what's left are each none without their line" {
  (line, needed, balls_left): (Str, Int?, Int?) =
    each(("", none, none), ("target 9", 8, none), ("overs 20", none, 119))
  found = convert.to_situations("{idle_batters}bowler X | 0.2-0-1-0\n  wd . .\ntotal 1/0\n{line}")
  expect (found[1].needed, found[1].balls_left) == (needed, balls_left)
}

test "the balls faced settle the records, and a batter who is in still shows their count so far" {
  text = "batter A | run out | | 0 | 2 balls\nbatter B | not out | | 0\nbatter C | not out | | 0\n"
    + "bowler X | 0.5-0-0-0\n  . . . . .\ntotal 0/1"
  (deliveries, found) = convert.to_records_and_situations(text)
  expect deliveries.map(each => each.out?.batter else "") == ["", "A", "", "", ""]
  expect found.map(each => each.batters[0].balls) == [0, 1, 2, 2, 2]
  expect found.all(each => each.batters[0].inferred.is_empty())
}

test "the balls faced are a guess while a batter may yet have more of them to come" {
  text = "batter A | retired | | 0 | 2 balls\nbatter B | not out | | 0\nbatter C | not out | | 0\n"
    + "bowler X | 0.5-0-0-0\n  . . . . .\nbyes 1 1\ntotal 2/0"
  expect convert.to_situations(text)[2].batters[0].inferred == [:status, :balls]
}

fn charged(record: Record) -> Int {
  record.bat_runs + record.extras.wides + record.extras.no_balls
}

test "playing on from any situation ends with the book's own figures" {
  var rng = random.new(each(0..30))
  conditions = Conditions {
    ..eventful,
    deliveries: 70,
    dots: each(0.4, 0.9),
    wicket: 10,
    extra: 20,
  }

  text = made_up.play(edit rng, conditions).page.text()
  book = parse.book(text)
  (deliveries, found) = convert.to_records_and_situations(text)
  for now in found {
    rest = deliveries[now.next - 1..]
    for index, line in now.batters {
      faced = rest.filter(each => each.striker == line.name)
      expect line.runs + faced.sum(each => each.bat_runs) == book.batters[index].runs
      if line.status is not "in" | "to_come" {
        expect faced.is_empty() and book.batters[index].out?.how.name == line.status
      }
    }

    for index, line in now.bowlers {
      bowled = rest.filter(each => each.bowler == line.name)
      overs = deliveries.chunks_by(each => each.over).filter(over => {
        over[0].bowler == line.name and over[over.size - 1].number >= now.next
      })

      expect book.bowlers[index].figures == scorebook.Figures {
        valid_balls: line.balls + bowled.count(each => each.call == :fair),
        maidens: line.maidens + overs.count(over => over.size == 6 and over.sum(charged) == 0),
        runs: line.runs + bowled.sum(charged),
        wickets: line.wickets + bowled.count(each => each.out is some(out) and out.how.is_bowlers),
      }
    }
  }
}
