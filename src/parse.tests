import ./samples { idle_batters }

fn refusal(text: Str) -> Text {
  _ = book(text) catch e { return "{e.line else 0}: {e.message}" }
  "accepted"
}

fn mark(word: Str) -> Mark { read_mark(Line { number: 1, text: word }, word) }

test "a book has its batters, bowlers, extras and total" {
  text = """
    # A comment
    batter Smith, J. | caught | de Wet | 5 | fell at 7
      4
      1
    batter Roe | not out | | 0

    bowler de Wet | 1.1-0-5-1
      3: 4 1
      W
    leg-byes 1 1
    penalties 5 10
    catches never-cross
    total 7/1
    """
  out = Dismissal { how: :caught, bowler: 0, fell_at: 7 }
  expect book(text) == Book {
    batters: [
      Batter { line: 2, name: "Smith, J.", runs: 5, strokes: [4, 1], out },
      Batter { line: 5, name: "Roe", runs: 0, strokes: [], out: none },
    ],
    bowlers: [
      Bowler {
        line: 7,
        name: "de Wet",
        figures: Figures { valid_balls: 7, maidens: 0, runs: 5, wickets: 1 },
        overs: [
          Over { line: 8, number: 3, marks: [Mark { runs: 4 }, Mark { runs: 1 }] },
          Over { line: 9, number: none, marks: [Mark { is_wicket: true }] },
        ],
      },
    ],
    byes: [],
    leg_byes: [1, 1],
    penalties: [5, 10],
    total: Total { line: 13, runs: 7, wickets: 1 },
    may_cross_on_catch: false,
  }

  // The same book, from an editor that adds a byte-order mark, CR LF and tabs.
  expect book("\u{feff}" + text.replace("\n", "\r\n").replace("  ", "\t")) == book(text)
}

expect mark(".") == Mark {}
expect mark("lb2") == Mark { runs: 2, credit: :leg_byes }
expect mark("wd") == Mark { call: :wide }
expect mark("wd+4") == Mark { call: :wide, runs: 4 }
expect mark("wd+W") == Mark { call: :wide, is_wicket: true }
expect mark("nb+1") == Mark { call: :no_ball, runs: 1 }
expect mark("nb+b4") == Mark { call: :no_ball, runs: 4, credit: :byes }

test "any mark may end in an award, and means what it did" {
  word = each(".", "4", "W", "b2", "lb1", "wd", "wd+2", "wd+W", "nb", "nb+1", "nb+b4")
  expect mark("{word}+p5") == Mark { ..mark(word), award: 5 }
}

test "an award needs a delivery and its runs, and comes once, at the end" {
  word = each("p5", "+p5", ".+p", ".+p0", ".+p-5", ".+p5+p5", "nb+p5+1", "x+p5", ".+p99999999999")
  expect mark(word) fails Unreadable { line: some(1), .. }
}

test "a mark that can't happen is refused" {
  word = each("x", "0", "-1", "+1", "b", "b0", "w", "wd+", "wd+b1", "nb+W", "1+W", "99999999999")
  expect mark(word) fails Unreadable { line: some(1), .. }
}

test "a limit on the chase is one whole number from 1, given once" {
  keyword = each("overs", "target")
  rest = each("", "0", "-1", "+1", "2.0", "2 3", "two", "5000000000", "2\n  3", "2\n{keyword} 2")
  expect book("{idle_batters}total 0/0\n{keyword} {rest}") fails Unreadable {
    line: some(4 | 5),
    ..,
  }
}

expect book("{idle_batters}total 0/0\novers 20").allowance == Allowance { line: 4, overs: 20 }
expect book("{idle_batters}total 0/0\ntarget 151").target == 151

test "any batter's line may end with their balls faced, and means what it did" {
  line = each("not out | | 0", "retired | | 0", "run out | | 0 | fell at 3")
  (column, balls): (Str, Runs) =
    each(("0 balls", 0), ("1 balls", 1), ("1 ball", 1), ("120 ball", 120), ("4 \t balls", 4))
  plain = book("{idle_batters}batter C | {line}\ntotal 0/0").batters[2]
  expect plain.balls is none
  expect book("{idle_batters}batter C | {line} | {column}\ntotal 0/0").batters[2]
    == Batter { ..plain, balls }
}

test "the balls faced are one whole number and its word, given once, after any fall" {
  line = each("not out | | 0", "run out | | 0", "run out | | 0 | fell at 3")
  number =
    each("", "-1 ", "+1 ", "2.5 ", "two ", "2 3 ", "5000000000 ", "4", "4 balls | 4 ", "| 4 ")
  expect refusal("{idle_batters}batter C | {line} | {number}balls\ntotal 0/0").starts_with("3: ")
  column = each("", "4", "4 Balls", "4 balls faced", "balls 4", "4 balls |", "4 balls | fell at 3")
  expect refusal("{idle_batters}batter C | {line} | {column}\ntotal 0/0").starts_with("3: ")
}

test "a refusal says where the mistake is" {
  (text, expected) = each(
    ("", "0: the total is missing"),
    ("total 0", "3: expected runs and wickets"),
    ("total 5000000000/0", "3: 5000000000 is too large"),
    ("total 0/0\ntotal 0/0", "4: 'total' is given twice"),
    ("wides 3", "3: expected one of batter, bowler"),
    ("byes 1\n  2", "4: an indented line belongs"),
    ("penalties 5\n  5", "4: an indented line belongs"),
    ("penalties 5\npenalties 5", "4: 'penalties' is given twice"),
    ("penalties 5 0\ntotal 5/0", "3: list only the balls that were scored from"),
    ("catches sometimes\ntotal 0/0", "3: expected 'catches may-cross'"),
    ("  1 0", "3: list only the balls that were scored from"),
    ("  1 . 2", "3: expected a number, but found '.'"),
    ("batter A | not out | | 0", "3: A is listed twice"),
    ("batter | not out | | 0", "3: the name is missing"),
    ("batter C | not out | 0", "3: expected 'batter NAME"),
    ("batter C | not out | | 0 | fell at 0", "3: a batter who is not out"),
    ("batter C | gone | | 0", "3: expected one of not out, bowled"),
    ("batter C | bowled | X | 0", "3: X isn't one of the bowlers"),
    ("batter C | run out | X | 0", "3: no bowler is credited"),
    ("batter C | run out | | 0 | 12", "3: expected 'fell at N'"),
    ("batter C | not out | | 0 | fell at 0 | 1 ball", "3: a batter who is not out"),
    ("batter C | run out | | 0 | 1 ball | fell at 0", "3: expected 'fell at N', 'N balls' or both"),
    ("batter C | run out | | 1 ball", "3: expected a number, but found '1 ball'"),
    ("bowler X", "3: expected 'bowler NAME"),
    ("bowler X | 1-0-0", "3: expected overs, maidens"),
    ("bowler X | 0.6-0-0-0", "3: a part of an over"),
    ("bowler X | 0-0-0-0\n  1:", "4: this over has no deliveries"),
  )
  expect refusal(idle_batters + text).starts_with(expected)
}

expect refusal("batter A | not out | | 0\ntotal 0/0") == "0: an innings needs two batters"
