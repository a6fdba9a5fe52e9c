import ./parse
import ./samples { idle_batters, village }

fn choices(book: Book) -> List<Choice> { find(book, () => panic("these books are small")).choices }

// The initial of whoever faced each ball.
fn strikers(text: Str) -> Text {
  book = parse.book(text)
  choices(book).map(each => book.batters[each.delivery.before.striker].name.first_bytes(1)).join("")
}

// The inferred fields of each delivery.
fn inferred(text: Str) -> List<Text> {
  choices(parse.book(text)).map(each => each.inferred.map(field => field.name).join(" "))
}

expect strikers(village) == "AAAABB" + "AAAABBBB" + "ACBCBD"

test "an odd leg bye is placed where the batters' scores need it" {
  text = """
    batter A | not out | | 4
      4
    batter B | not out | | 2
      2
    bowler X | 0.4-0-6-0
      . 4 . 2
    leg-byes 1
    total 7/0
    """
  expect strikers(text) == "AAAB"
  expect inferred(text) == ["", "", "", ""]
}

test "a bye that could be on either of two balls leaves both in doubt, and the score between" {
  text = """
    batter A | not out | | 6
      4 2
    batter B | not out | | 0
    bowler X | 0.4-0-6-0
      . 4 . 2
    byes 4
    total 10/0
    """
  expect inferred(text) == ["extras", "score", "score extras", ""]
}

test "penalty runs leave the striker on strike, and are in doubt unless they're marked" {
  text = """
    batter A | not out | | 2
      2
    batter B | not out | | 0
    bowler X | 0.3-0-2-0
      2 .+p5 .
    penalties 5
    total 7/0
    """
  expect strikers(text) == "AAA"
  expect inferred(text) == ["", "", ""]
  expect strikers(text.replace("+p5", "")) == "AAA"
  expect inferred(text.replace("+p5", "")) == ["extras", "score extras", "score extras"]
}

test "who faces after a catch is in doubt if the batters may have crossed" {
  text = """
    batter A | caught | X | 0
    batter B | not out | | 0
    batter C | not out | | 0
    bowler X | 0.2-0-0-1
      W .
    total 0/1
    """
  expect inferred(text) == ["", "striker non_striker"]
  expect inferred(text + "\ncatches never-cross") == ["", ""]
}

test "a batter may have retired just as the other was bowled, or after any later ball" {
  text = """
    batter Ames  | bowled      | Khan | 0
    batter Birch | retired out |      | 0
    batter Cole  | not out     |      | 4
      4
    batter Dunn  | not out     |      | 0
    bowler Khan  | 0.3-0-4-1
      W . 4
    total 4/2
    """
  expect inferred(text) == ["out", "score non_striker out", "score non_striker out"]
}

test "a run out that can't be on a wicket or a boundary is put on the next ball, with no mark" {
  (opener, over, total) = each(
    ("bowled | X | 0", "0.2-0-0-1\n  W .", "0/2"),
    ("not out | | 4\n  4", "0.2-0-4-0\n  4 .", "4/1"),
  )
  text = "batter A | {opener}\nbatter B | run out | | 0\nbatter C | not out | | 0\n"
    + "bowler X | {over}\ntotal {total}"
  expect choices(parse.book(text))[1].delivery.departed() == 1
  expect inferred(text) == ["", ""]
}

test "two maidens that could change places put only the bowler in doubt" {
  maiden = "  . . . . . .\n"
  text = "{idle_batters}total 0/0\n"
    + "bowler X | 2-2-0-0\n{maiden}{maiden}bowler Y | 1-1-0-0\n{maiden}bowler Z | 1-1-0-0\n{maiden}"
  expect inferred(text) == List.filled(12, Text("")) + List.filled(12, Text("bowler"))
}

test "the batters' scores settle the order of the overs" {
  text = """
    batter A | not out | | 10
      4 6
    batter B | not out | | 2
      2
    bowler X | 2-0-10-0
      4 . . . . .
      6 . . . . .
    bowler Y | 1-1-0-0
      . . . . . .
    bowler Z | 1-0-2-0
      2 . . . . .
    total 12/0
    """
  expect choices(parse.book(text)).chunks(6).map(over => Int(over[0].delivery.play.bowler))
    == [0, 1, 0, 2]
}

// A book of maidens, with this many from each bowler.
fn maidens(counts: [Int], byes: [Int] = []) -> Book {
  var text = "{idle_batters}total {byes.sum()}/0\n"
  text.add("byes {byes.map(runs => "{runs}").join(" ")}\n")
  for index, count in counts {
    text.add("bowler {index} | {count}-{count}-0-0\n" + "  . . . . . .\n".repeat(count))
  }

  parse.book(text)
}

test "given a choice, bowlers keep to their spells" {
  var book = maidens([2, 2, 2])
  book.bowlers[2].overs[0].number = 3
  expect choices(book).chunks(6).map(over => Int(over[0].delivery.play.bowler))
    == [0, 1, 2, 1, 2, 0]
}

test "given a choice, byes are spread through the innings" {
  with_byes = choices(maidens([2, 1], [4, 2])).filter(each => each.delivery.play.runs > 0)
  expect with_byes.map(each => Int(each.delivery.before.valid_balls)) == [6, 12]
}

test "given a choice, penalty runs are spread through the innings" {
  book = Book { ..maidens([2, 1]), penalties: [5, 5] }
  awarded = choices(book).filter(each => each.delivery.play.award > 0)
  expect awarded.map(each => Int(each.delivery.before.valid_balls)) == [6, 12]
}

test "an innings may have no deliveries" { expect strikers("{idle_batters}total 0/0") == "" }

test "a book that doesn't fit says how far the best attempt got" {
  expect choices(parse.book(village.replace("2 6 4 1", "2 6 1 4"))) fails NoFit {
    blame: :book,
    best: Attempt {
      deliveries: 12,
      situation: Situation { valid_balls: 10, runs: 18, striker: 1, .. },
    },
  }
}
