import ./parse
import ./samples { idle_batters }

// Every order for bowlers A, B and so on. Each has a word for each over: `-` for a full one, a
// number for a numbered one, and `part` for an unfinished one.
fn orders(bowlers: [Str]) -> List<Text> {
  var text = "{idle_batters}total 0/0\n"
  for index, overs in bowlers {
    text.add("bowler {Char(u8('A' + index))} | 0-0-0-0\n")
    for word in overs.words() {
      text.add(match word {
        "-" => "  . . . . . .\n"
        "part" => "  . .\n"
        else => "  {word}: . . . . . .\n"
      })
    }
  }

  book = parse.book(text)
  var rota = Rota.new(book)
  orders_from(book, edit rota, start, "")
}

fn orders_from(book: Book, edit rota: Rota, stage: StageId, so_far: Str) -> List<Text> {
  if so_far.size == book.over_count() { return [Text(so_far)] }
  var found = List<Text>()
  for turn in rota.turns_after(book, stage) {
    found.append(orders_from(book, edit rota, turn.stage, so_far + book.bowlers[turn.bowler].name))
  }

  found
}

test "nobody bowls two overs in a row" {
  expect orders(["- - -", "- -"]) == ["ABABA"]
  expect orders(["- - -", "-"]).is_empty()
}

test "bowlers come on in the order that they're listed" {
  expect orders(["- -", "- -", "-"]) == ["ABABC", "ABACB", "ABCAB", "ABCBA"]
  expect orders(["", "-", "", "-"]) == ["BD"]
}

test "a numbered over stays where it is" {
  expect orders(["- -", "- 5", "-"]) == ["ABACB", "ABCAB"]
  expect orders(["-", "1"]).is_empty()
}

test "an unfinished over comes last" { expect orders(["- part", "- -", "-"]) == ["ABCBA"] }
