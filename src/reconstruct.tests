import ./cricket { Play, Situation }
import ./parse
import ./samples { village }

fn from_text(text: Str) -> Reconstruction {
  from_book(parse.book(text), () => {})
}

test "an accepted innings ends on the book's total" {
  now = from_text(village).innings.now
  expect (now.valid_balls, now.runs, now.wickets) == (18, 28, 2)
}

test "a book that doesn't add up isn't searched" {
  expect from_text(village.replace("28/2", "29/2")) fails DoesNotAddUp { .. }
}

test "a proposal is refused if any delivery isn't the one that the replay gives" {
  book = parse.book(village)
  var proposal = search.find(book, () => {})
  expect replay(book, proposal) is not none

  at = each(0..proposal.choices.size)
  Delivery { before, play } = proposal.choices[at].delivery
  proposal.choices[at] = Choice.new(
    each(
      Delivery { before: Situation { ..before, runs: before.runs + 1 }, play },
      Delivery { before: Situation { ..before, wickets: before.wickets + 1 }, play },
      Delivery { before: Situation { ..before, valid_balls: before.valid_balls + 1 }, play },
      Delivery { before: Situation { ..before, non_striker: 9 }, play },
      Delivery { before, play: Play { ..play, bowler: 1 - play.bowler } },
    )
  )
  expect replay(book, proposal) is none
}

test "a proposal is refused if it stops short" {
  book = parse.book(village)
  var proposal = search.find(book, () => {})
  proposal.choices.truncate(each(0..proposal.choices.size))
  expect replay(book, proposal) is none
}
