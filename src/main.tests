// These tests run the real main on a simulated machine.
import server/scenarios { CommandResult, run_command, start_command }
import ./samples { idle_batters, village }

const village_json: Str = embed "../examples/village.json"
const village_at_2: Str = embed "../test/village.at-2.json"
const short_chase: Str = embed "../test/cases/short-chase.txt"
const balls_faced: Str = embed "../test/cases/balls-faced.txt"

// The book NAME.txt prints NAME.json, or NAME.at-MOMENT.json if it's given `--at MOMENT`.
const cases = embed "../test/cases/"

fn with_tool(scene: fn()) {
  scenarios.run(main, autostart: false, files: [("village.txt", village)], scene)
}

fn refusal(exit_code: u8, messages: [Str]) -> CommandResult {
  CommandResult { exit_code, stderr: messages.map(message => "scorebook: {message}\n").join("") }
}

test "a book is read from a file or from standard input" with scenarios {
  with_tool(() => {
    expect run_command("village.txt") == CommandResult { stdout: village_json }
    expect run_command("", input: village) == CommandResult { stdout: village_json }
    expect run_command("-", input: village) == CommandResult { stdout: village_json }
  })
}

fn name_of_case(file: Str) -> Str { file.cut('.').0 }

test "each file in test/cases is a book with some JSON beside it, or that JSON" {
  (file, _) = cases[each(0..cases.size)]
  expect file.ends_with(".json")
    or (file == "{name_of_case(file)}.txt"
      and cases.any(((other, _)) => other != file and name_of_case(other) == name_of_case(file)))
}

test "each JSON file in test/cases is what its book prints, from a file or not" with scenarios {
  (file, printed) = cases[each(0..cases.size)]
  stem = file.strip_suffix(".json") else return
  (name, moment) = stem.cut_text(".at-")
  options = if moment is some(at) { "--at {at}" } else { "" }
  (_, book) = cases.first_where(((other, _)) => other == "{name}.txt") else panic("no book")
  with_tool(() => {
    expected = CommandResult { stdout: printed.utf8_lossy() }
    expect run_command(options, input: book.utf8_lossy()) == expected
    scenarios.write_file("book.txt", book)
    expect run_command("book.txt {options}") == expected
  })
}

test "two dismissals on one ball don't fit" with scenarios {
  book = """
    batter Ames | bowled | Khan | 0 | fell at 0
    batter Birch | run out |  | 0 | fell at 0
    batter Cole | not out |  | 4
      4
    batter Dunn | not out |  | 0
    bowler Khan | 0.2-0-4-1
      W 4
    total 4/2
    """
  with_tool(() => {
    expect run_command("", input: book) == refusal(1, [
      "no sequence of deliveries fits the book: the best attempt bowls every ball, "
        + "but leaves a batter, a score, a dismissal or a bye unused",
    ])
  })
}

test "a marked award that the book doesn't list exits with 1" with scenarios {
  book = """
    batter Ames | not out |  | 2
      2
    batter Birch | not out |  | 0
    bowler Khan | 0.2-0-2-0
      .+p5 2
    byes 5
    total 7/0
    """
  with_tool(() => {
    expect run_command("", input: book)
      == refusal(1, ["the bowlers have a +p5 that 'penalties' doesn't list"])
  })
}

test "a delivery has one award at most" with scenarios {
  book = "{idle_batters}bowler X | 0.1-0-0-0\n  {each(".", ".+p5")}\npenalties 5 5\ntotal 10/0"
  with_tool(() => {
    expect run_command("", input: book) == refusal(1, [
      "no sequence of deliveries fits the book: the best attempt bowls every ball, "
        + "but leaves a batter, a score, a dismissal, a bye or a penalty unused",
    ])
  })
}

test "a book that can't be read exits with 2" with scenarios {
  with_tool(() => {
    expect run_command("x") == refusal(2, [`"x": no such file or folder`])
    expect run_command("", input: "") == refusal(2, ["an innings needs two batters"])
    expect run_command("", input: village.replace("28/2", "28/two"))
      == refusal(2, ["line 18: expected a number, but found 'two'"])
    scenarios.write_file("latin1.txt", [u8(0xe9)])
    expect run_command("latin1.txt") == refusal(2, ["the book isn't UTF-8"])
  })
}

test "a book that doesn't add up exits with 1, and lists each mismatch" with scenarios {
  with_tool(() => {
    expect run_command("", input: village.replace("28/2", "29/2").replace("| 7 ", "| 8 "))
      == refusal(1, [
        "line 2: Ames's scores come to 7, not 8",
        "line 18: the bowlers' runs, byes and leg byes come to 28, not 29",
      ])
  })
}

test "a book that no sequence fits exits with 1, and says where to look" with scenarios {
  attempt = "no sequence of deliveries fits the book: the best attempt"
  with_tool(() => {
    expect run_command("", input: village.replace("2 6 4 1", "2 6 1 4")) == refusal(1, [
      "{attempt} stops at over 2, ball 5, on 18/0, with Birch on strike and Ames at the other end",
    ])
    expect run_command("", input: village + "batter Ede | not out | | 0") == refusal(1, [
      "{attempt} bowls every ball, but leaves a batter, a score, a dismissal or a bye unused",
    ])
  })
}

test "an over that was shared after two no-balls exits with 1, and names their line"
    with scenarios {
  book = """
    batter Ames | not out |  | 1
      1
    batter Birch | not out |  | 4
      4
    bowler Khan | 1-1-2-0
      . . . . . .
      nb nb
    bowler Lee | 1-0-4-0
      . . 4 . . .
    bowler Moss | 1-0-1-0
      . 1 . . . .
    total 7/0
    """
  with_tool(() => {
    expect run_command("", input: book) == refusal(1, [
      "line 7: this over has no valid ball: number it if the innings really ended there",
    ])
  })
}

test "a batter who resumes after being dismissed exits with 1, and names that line" with scenarios {
  book = """
    batter Ames | bowled | Khan | 0
    batter Birch | bowled | Khan | 0
    batter Cole | not out |  | 1
      1
    batter Ames (resumed) | not out |  | 4
      4
    bowler Khan | 0.4-0-5-2
      W 1 W 4
    total 5/2
    """
  with_tool(() => {
    expect run_command("", input: book)
      == refusal(1, ["line 5: Ames (resumed) needs Ames to be an earlier line that says 'retired'"])
  })
}

test "a resumed line straight after its first line exits with 1, and names it" with scenarios {
  book = """
    batter Ames | not out |  | 1
      1
    batter Birch | retired |  | 0
    batter Birch (resumed) | not out |  | 0
    bowler Khan | 0.3-0-1-0
      . . 1
    total 1/0
    """
  with_tool(() => {
    expect run_command("", input: book) == refusal(1, [
      "line 4: Birch (resumed) can't be the next in after Birch, who has to miss a delivery",
    ])
  })
}

test "a delivery after the allowed overs exits with 1, and names that line" with scenarios {
  with_tool(() => {
    expect run_command("", input: short_chase.replace("overs 2\ntarget 13", "overs 1"))
      == refusal(1, ["line 11: the bowlers have 2 overs, and the innings could last only 1"])
  })
}

test "a book that plays on after its target exits with 1" with scenarios {
  with_tool(() => {
    expect run_command("", input: short_chase.replace("target 13", "target 9")) == refusal(1, [
      "no sequence of deliveries fits the book: the best attempt stops at over 2, ball 4, "
        + "on 9/1, having reached the target of 9",
    ])
  })
}

test "badly written balls faced exit with 2, and name their line" with scenarios {
  with_tool(() => {
    expect run_command("", input: balls_faced.replace("2 balls", "2.5 balls"))
      == refusal(2, ["line 3: expected a number, but found '2.5'"])
    expect run_command("", input: balls_faced.replace("fell at 7 | 3 balls", "3 balls | fell at 7"))
      == refusal(2, [
        "line 1: expected 'fell at N', 'N balls' or both, in that order, after the runs",
      ])
  })
}

test "balls faced that no sequence gives exit with 1, even for a batter who is not out"
    with scenarios {
  attempt = "no sequence of deliveries fits the book unless the balls faced are left out: "
    + "the best attempt"
  options = each("", "--at all")
  with_tool(() => {
    expect run_command(options, input: village.replace("fell at 22", "fell at 22 | 5 balls"))
      == refusal(1, [
        "{attempt} stops at over 3, ball 1, on 22/0, with Ames on strike and Birch at the other end",
      ])
    expect run_command(options, input: village.replace("|      | 3", "| | 3 | 3 balls"))
      == refusal(1, ["{attempt} bowls every ball"])
    expect run_command(options, input: balls_faced.replace("3 balls", "4 balls"))
      == refusal(1, ["the balls faced come to 7, and the deliveries other than wides to 6"])
  })
}

test "balls faced that add up, but are down to the wrong batters, exit with 1" with scenarios {
  book = """
    batter Ames | not out |  | 1 | 2 balls
      1
    batter Birch | not out |  | 4 | 1 ball
      4
    bowler Khan | 0.3-0-5-0
      1 . 4
    total 5/0
    """
  with_tool(() => {
    expect run_command("", input: book) == refusal(1, [
      "no sequence of deliveries fits the book unless the balls faced are left out: the best "
        + "attempt stops at over 1, ball 3, on 1/0, with Birch on strike and Ames at the other end",
    ])
  })
}

test "the balls faced aren't blamed for a book that doesn't fit without them" with scenarios {
  wrong = village.replace("2 6 4 1", "2 6 1 4")
  with_tool(() => {
    expect run_command("", input: wrong.replace("fell at 22", "fell at 22 | 5 balls"))
      == run_command("", input: wrong)
  })
}

test "a figure may be a guess though the next record isn't marked" with scenarios {
  with_tool(() => {
    expect run_command("--at 2 village.txt") == CommandResult { stdout: village_at_2 }
  })
}

test "situations are only added to the end of the output" with scenarios {
  with_tool(() => {
    printed = run_command("village.txt --at {each("all", "0", "2.5")}").stdout
    expect printed.cut_text(",\n  \"situations\": [\n").0 + "\n}\n" == village_json
  })
}

test "a badly written moment exits with 2, whatever the book" with scenarios {
  with_tool(() => {
    expect run_command("--at={each("3.6", "", "-1", "end")} {each("village.txt", "missing")}")
      == refusal(2, ["--at takes 'all', or overs and up to five balls, as in 18.3"])
  })
}

test "a moment with no delivery after it exits with 2, but only if the book fits" with scenarios {
  at = each("1.4", "2", "99999999999999999999")
  with_tool(() => {
    expect run_command("--at {at}", input: short_chase)
      == refusal(2, ["no delivery follows that moment: the last that has one is 1.3"])
    expect run_command("--at {at}", input: short_chase.replace("15/1", "16/1"))
      == refusal(1, ["line 13: the bowlers' runs, byes and leg byes come to 15, not 16"])
  })
}

test "an innings with no deliveries has no moments" with scenarios {
  book = "{idle_batters}total 0/0"
  with_tool(() => {
    expect run_command("--at all", input: book).stdout.ends_with("\"situations\": []\n}\n")
    expect run_command("--at 0", input: book)
      == refusal(2, ["the innings has no deliveries, and so no moments"])
  })
}

test "a reader that goes away ends the tool with 141" with scenarios {
  with_tool(() => {
    process = start_command("village.txt")
    process.close_output()
    expect process.wait_for_exit(1m) == 141
  })
}
