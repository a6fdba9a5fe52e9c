import ./cricket { Call, Exit, How, Role }
import ./parse
import ./reconstruct
import ./samples { idle_batters, village }
import ./scorer { Ball }

// Whether the innings that's found for a book still passes once the book has been changed.
fn passes_after_change(text: Str, right: Str, wrong: Str) -> Bool {
  expect text.contains(right)
  innings = reconstruct.from_book(parse.book(text), () => {}).innings
  reproduces(parse.book(text.replace(right, wrong)), innings)
}

test "the final check notices any figure that's out" {
  (right, wrong) = each(
    ("| 7 ", "| 8 "),
    ("4 1 2", "4 2 1"),
    ("caught ", "bowled "),
    ("| Khan |", "| Lee |"),
    ("fell at 22", "fell at 21"),
    ("run out |      | 13 | fell at 25", "not out | | 13"),
    ("not out |      | 2", "retired | | 2"),
    ("batter Dunn  | not out |      | 3\n  3\n", ""),
    ("2-0-13-1", "1.5-0-13-1"),
    ("2-0-13-1", "2-1-13-1"),
    ("2-0-13-1", "2-0-12-1"),
    ("2-0-13-1", "2-0-13-2"),
    ("28/2", "27/2"),
    ("28/2", "28/1"),
  )
  expect not passes_after_change(village, right, wrong)
}

test "the final check notices a mark, an over or a bye that's out, though every sum is right" {
  (right, wrong) = each(
    (". 4 . 1 . 2", "4 . . 1 . 2"),
    ("2 wd . .", "2 nb . ."),
    ("W 1 1 1 . 3", ". 1 1 1 W 3"),
    ("W 1 1 1 . 3", "W 1 1 1 ."),
    ("W 1 1 1 . 3", "W 1 1 1 . 3\n  ."),
    (". 4 . 1 . 2\n  W 1 1 1 . 3", "W 1 1 1 . 3\n  . 4 . 1 . 2"),
    (". 4 . 1 . 2", "lb1 4 . 1 . 2"),
    ("nb+6", "nb"),
    ("W 1", "2: W 1"),
    ("leg-byes 1", "byes 1"),
    ("leg-byes 1", "leg-byes 1\nbyes 4"),
    ("leg-byes 1", ""),
    ("total", "batter Ede | not out | | 0\ntotal"),
  )
  expect not passes_after_change(village, right, wrong)
}

test "the final check accepts more detail, if it's true" {
  (right, fuller) = each(("W 1", "3: W 1"), ("wd . .", "wd . lb1"))
  expect passes_after_change(village, right, fuller)
}

test "the final check counts the balls faced, with no-balls and without wides" {
  (column, faced) = each(("fell at 22", 8), ("fell at 25", 8), ("|      | 3", 1), ("|      | 2", 2))
  balls = each(0..12)
  expect passes_after_change(village, column, "{column} | {balls} balls") == (balls == faced)
}

test "the final check has play stop after the allowed overs" {
  expect passes_after_change(village, "total", "overs 3\ntotal")
  expect not passes_after_change(village, "total", "overs 2\ntotal")
}

test "the final check has play stop at the target, which the last ball may pass or fall short of" {
  expect passes_after_change(village, "total", "target {each(26, 28, 29)}\ntotal")
  expect not passes_after_change(village, "total", "target 25\ntotal")
}

test "the final check has nobody run out or obstructing on the winning ball, though one may retire" {
  how = each("run out", "obstructing the field", "retired out")
  text = "batter A | not out | | 0\nbatter B | {how} | | 0\n"
    + "bowler X | 0.0-0-2-0\n  1: wd+1+p5\npenalties 5\ntotal 7/1"
  expect passes_after_change(text, "total", "target 8\ntotal")
  expect passes_after_change(text, "total", "target {each(1, 7)}\ntotal") == (how == "retired out")
}

test "the final check follows marked byes, and the order of each list" {
  text = "{idle_batters}bowler X | 0.4-0-0-0\n  b2 b4 lb2 lb4\nbyes 2 4\nleg-byes 2 4\ntotal 12/0"
  (right, wrong) = each(
    ("b2 b4", "b4 b2"),
    ("b2 b4 lb2", "lb2 b4 b2"),
    ("\nbyes 2 4", "\nbyes 4 2"),
    ("leg-byes 2 4", "leg-byes 4 2"),
  )
  expect not passes_after_change(text, right, wrong)
}

test "the final check follows marked awards, and the order of their list" {
  text = "{idle_batters}bowler X | 0.3-0-0-0\n  .+p5 . .+p10\npenalties 5 10\ntotal 15/0"
  (right, wrong) = each(
    (".+p5 .", ". .+p5"),
    ("+p10", "+p5"),
    ("penalties 5 10", "penalties 10 5"),
    ("penalties", "byes"),
  )
  expect not passes_after_change(text, right, wrong)
}

test "the final check has the bowlers come on in order, and knows no others" {
  maiden = " | 1-1-0-0\n  . . . . . .\n"
  book = parse.book("{idle_batters}bowler X{maiden}bowler Y{maiden}total 0/0")
  order = each("01", "10", "012")
  var innings = Innings.new()
  for digit in order.bytes {
    for _ in 0..6 { innings.bowl(Play { bowler: digit - '0' }) }
  }

  expect reproduces(book, innings) == (order == "01")
}

test "the final check refuses a crossing that the book rules out" {
  text = "batter A | caught | X | 0\nbatter B | not out | | 4\n  4\nbatter C | not out | | 0\n"
    + "bowler X | 0.2-0-4-1\n  W 4\ntotal 4/1"
  expect not passes_after_change(text, "total", "catches never-cross\ntotal")
}

const both_retired: Str = embed "../test/cases/both-retired.txt"

test "the final check follows the second batter to leave" {
  (right, wrong) = each(
    ("2 | fell at 3", "2 | fell at 2"),
    ("retired out", "run out"),
    ("retired out |  | 2 | fell at 3", "not out | | 2"),
    ("7/1", "7/0"),
  )
  expect not passes_after_change(both_retired, right, wrong)
}

test "the final check has two batters who retire together named in batting order" {
  book = parse.book(
    "batter A | retired | | 0\nbatter B | retired | | 0\nbowler X | 0.1-0-0-0\n  .\ntotal 0/0"
  )
  who = each(Role.all)
  var innings = Innings.new()
  innings.bowl(Play { bowler: 0, exit: Exit { who, how: :retired, partner: :retired } })
  expect reproduces(book, innings) == (who == :striker)
}

test "the final check has a resumed line come in only after a retirement and a missed delivery" {
  how = each("retired", "retired out")
  text = "batter A | {how} | | 0 | fell at 0\nbatter B | run out | | 0 | fell at 1\n"
    + "batter C | not out | | 0\nbatter D | not out | | 0\n"
    + "bowler X | 0.1-0-1-0\n  . wd\ntotal 1/{1 + Int(how != "retired")}"
  expect passes_after_change(text, "batter D", "batter A (resumed)") == (how == "retired")
  expect passes_after_change(text, "batter D", "batter E (resumed)")
  expect not passes_after_change(text, "batter C", "batter A (resumed)")
  expect not passes_after_change(text, "batter B", "batter A (resumed)")
  expect not passes_after_change(text, "batter D", "batter B (resumed)")
  expect not passes_after_change(text, "batter A", "batter D (resumed)")
}

test "a play is lawful just if the made-up scorer thinks it possible" {
  book = Book { ..parse.book(village), may_cross_on_catch: each(false, true) }
  (call, call_mark) = each((Call.fair, ""), (Call.wide, "wd"), (Call.no_ball, "nb"))
  (runs, credit, kind) = each(
    (0, Credit.bat, "bat"),
    (1, Credit.bat, "bat"),
    (1, Credit.call, "extra"),
    (1, Credit.byes, "b"),
    (1, Credit.leg_byes, "lb"),
    (3, Credit.call, "extra"),
    (4, Credit.bat, "bat"),
    (4, Credit.call, "extra"),
    (4, Credit.byes, "b"),
    (5, Credit.leg_byes, "lb"),
  )
  play = Play { bowler: 0, call, runs, credit }
  ball = Ball { call: call_mark, runs, kind }
  expect is_lawful(book, play) == ball.is_possible(book.may_cross_on_catch)

  for how in How.all {
    for who in Role.all {
      for has_crossed in [false, true] {
        exit = Exit { who, how, has_crossed }
        out = Ball { ..ball, how: how.words, is_striker_out: who == :striker, has_crossed }
        expect is_lawful(book, Play { ..play, exit }) == out.is_possible(book.may_cross_on_catch)
        for partner in How.all {
          expect is_lawful(book, Play { ..play, exit: Exit { ..exit, partner } })
            == Ball { ..out, partner_how: partner.words }.is_possible(book.may_cross_on_catch)
        }
      }
    }
  }
}
