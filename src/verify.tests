import ./parse
import ./reconstruct

const village: Str = embed "../examples/village.txt"

test "the final check notices any figure that's out" {
  deliveries = reconstruct.from_book(parse.book(village), () => {}).innings.deliveries
  (right, wrong) = each(
    ("| 7 ", "| 8 "),
    ("4 1 2", "4 2 1"),
    ("caught ", "bowled "),
    ("| Khan |", "| Lee |"),
    ("fell at 22", "fell at 21"),
    ("run out |      | 13 | fell at 25", "not out | | 13"),
    ("not out |      | 2", "retired | | 2"),
    ("batter Dunn  | not out |      | 3\n  3\n", ""),
    ("2-0-13-1", "1.5-0-13-1"),
    ("2-0-13-1", "2-1-13-1"),
    ("2-0-13-1", "2-0-12-1"),
    ("2-0-13-1", "2-0-13-2"),
    ("28/2", "27/2"),
    ("28/2", "28/1"),
  )
  expect not reproduces(parse.book(village.replace(right, wrong)), deliveries)
}
