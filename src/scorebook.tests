import ./parse
import ./samples { village }

test "byes don't spoil a maiden, and a wide does" {
  (marks, figures) =
    each((". b4 lb1 . . W", "1-1-0-1"), (". . . wd . . .", "1-0-1-0"), (".", "0.1-0-0-0"))
  book = parse.book(village.replace("2 wd . . nb+6 . 4 .", marks))
  expect "{book.bowlers[1].marked_figures()}" == figures
}
