import ./parse

const village: Str = embed "../examples/village.txt"

fn from_text(text: Str) -> Reconstruction {
  from_book(parse.book(text), () => {})
}

test "an accepted innings ends on the book's total" {
  now = from_text(village).innings.now
  expect (now.valid_balls, now.runs, now.wickets) == (18, 28, 2)
}

test "a book that doesn't add up isn't searched" {
  expect from_text(village.replace("28/2", "29/2")) fails DoesNotAddUp { .. }
}
