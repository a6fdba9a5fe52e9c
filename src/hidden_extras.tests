import ./parse
import ./samples { idle_batters }

// Each score that could be hidden next, with the tally that hiding it leads to.
fn hidden_next(ledger: Ledger, marked: Marked, tally: Tally) -> List<(Text, Tally)> {
  var found = List<(Text, Tally)>()
  for kind in Kind.all {
    ledger.each_hidden(kind, marked, Tallies.of([tally]), (runs, _) => {
      play = match kind {
        :byes => Play { bowler: 0, runs, credit: :byes }
        :leg_byes => Play { bowler: 0, runs, credit: :leg_byes }
        :penalties => Play { bowler: 0, award: runs }
      }

      found.push(("{runs} {kind.name}", tally + ledger.rise(Mark {}, play)))
    })
  }

  found
}

test "hidden byes come in the book's order, after any marked ones, and leave room for the rest" {
  book = parse.book("{idle_batters}bowler X | 0.1-0-0-0\n  b2\nbyes 4 2 3\nleg-byes 1\ntotal 10/0")
  ledger = Ledger.new(book)
  expect hidden_next(ledger, Marked {}, 0) == [("4 byes", 2), ("1 leg_byes", 1)]
  expect hidden_next(ledger, Marked {}, 4) == [("1 leg_byes", 5)]
  expect hidden_next(ledger, Marked { byes: 1 }, 3) == [("3 byes", 5)]
  expect hidden_next(ledger, Marked { byes: 1 }, ledger.final_tally()).is_empty()
  expect ledger.runs(Marked { byes: 1 }, 3) == 7
}
