import ./parse
import ./samples { village }

// What the audit says of the example after one slip of the pen.
fn after_slip(right: Str, wrong: Str) -> List<Text> {
  expect village.count(right) == 1
  mismatches(parse.book(village.replace(right, wrong)))
    .map(each => "{each.line else 0}: {each.message}")
}

expect mismatches(parse.book(village)).is_empty()

test "each sum is checked" {
  (right, wrong, expected) = each(
    ("| 7 ", "| 8 ", "2: Ames's scores come to 7, not 8"),
    ("2-0-13-1", "2-1-13-1", "11: Khan's deliveries come to 2-0-13-1, not 2-1-13-1"),
    ("1-0-14-0", "0.5-0-14-0", "14: Lee's deliveries come to 1-0-14-0, not 0.5-0-14-0"),
    ("28/2", "29/2", "18: the bowlers' runs, byes and leg byes come to 28, not 29"),
    ("28/2", "28/3", "18: the batters who are out come to 2, not 3"),
    ("| Khan |", "| Lee |", "14: the batters give Lee 1 wicket, and the figures have 0"),
    ("fell at 22", "fell at 22 | 2 balls", "2: Ames has 3 scores from 2 balls"),
    (
      "fell at 22",
      "fell at 22 | 20 balls",
      "0: the balls faced come to 20, and the deliveries other than wides to 19",
    ),
    ("run out", "bowled", "0: the batters give the bowlers 2 wickets, and the deliveries have 1"),
    (". 1 .", "b1 1 .", "0: the bowlers have a b1 that 'byes' doesn't list"),
    (". 1 .", "lb1 1 lb1", "0: the bowlers have a lb1 that 'leg-byes' doesn't list"),
    (". 1 .", ". 1+p5 .", "0: the bowlers have a +p5 that 'penalties' doesn't list"),
    (
      "28/2",
      "28/2\npenalties 5",
      "18: the bowlers' runs, byes, leg byes and penalties come to 33, not 28",
    ),
    ("wd . . nb+6 . 4 .", ". . nb+6 . 4 . wd", "15: this over goes on after its sixth valid ball"),
    ("W 1", "2: W 1", "11: Khan's overs can't be bowled in this order without two in a row"),
    ("W 1", "4: W 1", "13: the overs are numbered from 1 to 3"),
    ("W 1", "0: W 1", "13: the overs are numbered from 1 to 3"),
    (". 4 . 1 . 2\n  W", "1: . 4 . 1 . 2\n  1: W", "13: another over is numbered 1"),
  )
  expect after_slip(right, wrong) == [expected]
}

test "the batters and the bowlers have to agree on each score, and not only on the sum" {
  expect after_slip("4 1 2", "4 3") == [
    "0: the batters have 3 scores of 1, and the bowlers have 4",
    "0: the batters have 1 score of 2, and the bowlers have 2",
    "0: the batters have 2 scores of 3, and the bowlers have 1",
  ]
}

test "the balls faced have to make up the innings only if every batter has them" {
  counted = village
    .replace("fell at 22", "fell at 22 | 8 balls")
    .replace("fell at 25", "fell at 25 | 8 balls")
    .replace("|      | 2", "| | 2 | 2 balls")
  (last, is_right) = each(("", true), ("| 1 ball", true), ("| 2 balls", false))
  text = counted.replace("|      | 3", "| | 3 {last}")
  expect mismatches(parse.book(text)).is_empty() == is_right
  expect mismatches(parse.book(text.replace("22 | 8", "22 | 6"))).is_empty() == last.is_empty()
}

test "an over that's begun counts against the allowance, even with no valid ball" {
  expect after_slip("28/2", "28/2\novers {each(3, 4)}").is_empty()
  expect after_slip("28/2", "29/2\novers 3\nbowler Moss | 0-0-1-0\n  4: wd")
    == ["19: the bowlers have 4 overs, and the innings could last only 3"]
}

test "an over with no valid ball needs its number, unless the total reaches the target" {
  ending = "30/2\nbowler Moss | 0-0-2-0\n  {each("wd nb", "wd+1")}"
  expect after_slip("28/2", ending.replace("  wd", "  4: wd")).is_empty()
  expect after_slip("28/2", "{ending}\ntarget {each(29, 30)}").is_empty()
  expect after_slip("28/2", ending + each("", "\ntarget 31", "\novers 4"))
    == ["20: this over has no valid ball: number it if the innings really ended there"]
}

// What the audit says of the resumed lines among these batters, who each have a name and a way out.
fn resumptions(batters: [Str]) -> List<Text> {
  book = parse.book(batters.map(each => "batter {each} | | 0\n").join("") + "total 0/0")
  in_resumptions(book).map(each => "{each.line else 0}: {each.message}")
}

test "a resumed line needs an earlier one that says retired, unless there's no other" {
  (other, again) = ("B | not out", "A (resumed) | retired")
  needs = "A (resumed) needs A to be an earlier line that says 'retired'"
  expect resumptions(["A | retired", other, again]).is_empty()
  expect resumptions([other, again]).is_empty()
  expect resumptions(["A | {each("retired out", "run out", "not out")}", other, again])
    == ["3: {needs}"]
  expect resumptions([again, other, "A | retired"]) == ["1: {needs}"]
  expect resumptions(["A | retired", again])
    == ["2: A (resumed) can't be the next in after A, who has to miss a delivery"]
}

test "only one over may be unfinished" {
  found = after_slip(". 4 . 1 . 2", ". 4 .\n  1 . 2")
  expect found == [12, 13].map(line => {
    "{line}: this over has 3 valid balls, and only one over can be unfinished"
  })
}
