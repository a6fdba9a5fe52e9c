import ./parse

const waiting = "not out | | 0"

// A book whose openers' columns are `striker` and `partner`, and whose bowler X has one `mark`.
fn book_with(mark: Str, striker: Str, partner: Str, more: Str) -> Book {
  parse.book(
    "batter A | {striker}\nbatter B | {partner}\n"
      + "bowler X | 0-0-0-0\n  {mark}\nbowler Y | 0-0-0-0\ntotal 0/0\n{more}"
  )
}

// The likelier come first.
fn first_plays(book: Book) -> List<Play> {
  (start, ledger) = (Progress.new(book), Ledger.new(book))
  var plays = List<Play>()
  start.each_reading(book, ledger, Tallies.of([0]), 0, book.marks()[0], (play, able) => {
    if able.has(0) { plays.push(play) }
  })

  plays.sorted_by(play => start.rank(ledger, 0, play))
}

fn is_complete_after(book: Book, play: Play) -> Bool {
  Progress.new(book).after(book, book.marks()[0], play).is_complete(book, Ledger.new(book), 0)
}

// What the mark can mean as the first ball of the innings.
fn readings(mark: Str, striker: Str = waiting, partner: Str = waiting, more: Str = "") -> Text {
  described = first_plays(book_with(mark, striker, partner, more)).map(play => {
    score = "{play.runs} {play.credit.name}"
    exit = play.exit else return score
    leavers = if exit.partner is none { exit.who.name } else { "{exit.who.name} and partner" }
    "{score} {leavers} out{if exit.has_crossed { " crossed" } else { "" }}"
  })

  described.join(", ")
}

test "runs from a fair ball have to be the striker's next score" {
  expect readings("4", "not out | | 5\n  4 1") == "4 bat"
  expect readings("1", "not out | | 5\n  4 1", "not out | | 1\n  1") == ""
}

test "runs from a no-ball may be extras, and those from a wide always are" {
  expect readings("nb+4 nb+4", "not out | | 4\n  4") == "4 bat, 4 call"
  expect readings("nb+4", "not out | | 4\n  4") == "4 bat"
  expect readings("wd+4", "not out | | 4\n  4") == "4 call"
}

test "a dot or a no-ball may hide the next byes or leg byes" {
  more = "byes 4 1\nleg-byes 2"
  expect readings(each(".", "nb"), more: more) == "4 byes, 2 leg_byes, 0 bat"
  expect readings("wd", more: more) == "0 bat"
}

test "marked byes have to be next in their list, and aren't also hidden" {
  expect readings("b4", more: "byes 4 1") == "4 byes"
  expect readings("b1", more: "byes 4 1") == ""
  expect readings(". b4", more: "byes 4") == "0 bat"
}

test "a W takes the striker, if the bowler and the scores agree" {
  expect readings("W", each("bowled | X | 0", "lbw | | 0 | fell at 0"), more: "byes 1")
    == "0 bat striker out"
}

test "a W can't take anyone else" {
  striker =
    each(waiting, "bowled | Y | 0", "bowled | X | 1\n  1", "lbw | | 0 | fell at 1", "run out | | 0")
  expect readings("W", striker, "bowled | X | 0") == ""
}

test "a wide can stump a batter and can't bowl one" {
  expect readings("wd+W", "stumped | X | 0 | fell at 1") == "0 bat striker out"
  expect readings("wd+W", "bowled | X | 0") == ""
}

test "the batters may have crossed on a catch, unless the book rules it out" {
  expect readings("W", "caught | X | 0") == "0 bat striker out, 0 bat striker out crossed"
  expect readings("W", "caught | X | 0", more: "catches never-cross") == "0 bat striker out"
}

test "only a retirement may come with four runs or more, not counting the call or an award" {
  (mark, more, is_live) = each(
    ("wd+3", "", true),
    ("nb+b3", "byes 3", true),
    ("wd+3+p5", "penalties 5", true),
    ("wd+4", "", false),
    ("nb+4", "", false),
    ("lb5", "leg-byes 5", false),
  )
  how = each("run out", "obstructing the field", "retired", "retired out")
  expect readings(mark, waiting, "{how} | | 0", more).contains("out")
    == (is_live or how.starts_with("retired"))
}

test "a dot may hide a run out or the byes that end the ball, but not both" {
  expect readings(".", waiting, "run out | | 0", each("byes 4", "byes 1\ntarget 1"))
      .cut_text(" byes, ").1
    == "0 bat, 0 bat non_striker out, 0 bat non_striker out crossed"
}

test "the bowler may take a wicket with the winning wide" {
  expect readings("wd+W", "stumped | X | 0", more: "target 1") == "0 bat striker out"
}

test "a ball that stays live may hide a run out or a retirement, at either end" {
  expect readings("1", "retired | | 1\n  1", "run out | | 0")
    == "1 bat, 1 bat striker out, 1 bat non_striker out, 1 bat non_striker out crossed, "
      + "1 bat non_striker and partner out, 1 bat non_striker and partner out crossed"
}

test "the other batter may retire after a W, and the next two take either end" {
  expect readings(
    "W",
    "caught | X | 0",
    each("retired | | 0", "retired out | | 0 | fell at 0"),
    "catches never-cross",
  ) == "0 bat striker out, 0 bat striker and partner out, 0 bat striker and partner out crossed"
}

test "the other batter can't leave on a W by being out, too soon, or on another score" {
  partner = each("run out | | 0", "retired | | 1\n  1", "retired | | 0 | fell at 1")
  expect readings("W", "bowled | X | 0", partner) == "0 bat striker out"
}

test "an innings is complete only when nothing in the book is left over" {
  (striker, more, expected) = each(
    (waiting, "", true),
    (waiting, "byes 1", false),
    (waiting, "leg-byes 1", false),
    (waiting, "batter C | not out | | 0", false),
    ("not out | | 1\n  1", "", false),
    ("run out | | 0", "", false),
  )
  book = book_with(".", striker, waiting, more)
  expect is_complete_after(book, Play { bowler: 0 }) == expected
}

test "the last ball may take the last wicket" {
  book = book_with("W", "bowled | X | 0", waiting, "")
  expect is_complete_after(book, first_plays(book)[0])
}
