// Reads a scorebook's text. README.md describes the format. Whether the book adds up is left to
// the audit.
import ./cricket { Call, How, Runs }
import ./scorebook { Allowance, Batter, Book, Bowler, Dismissal, Figures, Mark, Over, Total }

// `line` is none if the fault is something that's missing.
pub data Unreadable { line: Int?, message: Text }

data Line { number: Int, text: Text }

fn Line.error(self, message: Str) -> Unreadable { Unreadable { line: @number, message } }

// A line that begins with a keyword, and the indented lines below it.
data Entry { keyword: Keyword, heading: Line, rows: List<Line> = [] }

table Keyword | word: Str   | has_rows: Bool | may_repeat: Bool {
  batter      | "batter"    | true           | true
  bowler      | "bowler"    | true           | true
  byes        | "byes"      | false          | false
  leg_byes    | "leg-byes"  | false          | false
  penalties   | "penalties" | false          | false
  total       | "total"     | false          | false
  catches     | "catches"   | false          | false
  overs       | "overs"     | false          | false
  target      | "target"    | false          | false
}

pub fn book(text: Str) -> Book {
  claim if succeeds { result.has_distinct_names() }

  entries = read_entries(text)
  bowlers = entries.filter(entry => entry.keyword == :bowler).map(read_bowler)
  batters =
    entries.filter(entry => entry.keyword == :batter).map(entry => read_batter(entry, bowlers))
  check_names_differ(bowlers.map(bowler => Line { number: bowler.line, text: bowler.name }))
  check_names_differ(batters.map(batter => Line { number: batter.line, text: batter.name }))
  if batters.size < 2 {
    fail Unreadable { line: none, message: "an innings needs two batters" }
  }

  total = heading_of(entries, :total)
    else fail Unreadable { line: none, message: "the total is missing, as in 'total 45/3'" }

  Book {
    batters,
    bowlers,
    byes: read_list(entries, :byes),
    leg_byes: read_list(entries, :leg_byes),
    penalties: read_list(entries, :penalties),
    total: read_total(total),
    may_cross_on_catch: if heading_of(entries, :catches) is some(line) {
      read_crossing(line)
    } else {
      true
    },
    allowance: heading_of(entries, :overs)
      .map(line => Allowance { line: line.number, overs: read_limit(line) }),
    target: heading_of(entries, :target).map(read_limit),
  }
}

fn read_entries(text: Str) -> List<Entry> {
  var entries = List<Entry>()
  for index, raw in text.trim_prefix("\u{feff}").lines() {
    line = Line { number: index + 1, text: raw.replace("\t", " ").trim() }
    if line.text.is_empty() or line.text.starts_with("#") { continue }

    if raw.starts_with(" ") or raw.starts_with("\t") {
      if edit entries.last() is some(entry) and entry.keyword.has_rows {
        entry.rows.push(line)
        continue
      }

      fail line.error("an indented line belongs below a batter or a bowler")
    }

    (word, rest) = line.text.cut(' ')
    keyword = Keyword.all.first_where(keyword => keyword.word == word)
      else fail line.error("expected one of {Keyword.all.map(each => each.word).join(", ")}")
    if not keyword.may_repeat and heading_of(entries, keyword) is not none {
      fail line.error("'{word}' is given twice")
    }

    entries.push(Entry { keyword, heading: Line { ..line, text: (rest else "").trim() } })
  }

  entries
}

fn heading_of(entries: [Entry], keyword: Keyword) -> Line? {
  (try entries.first_where(entry => entry.keyword == keyword)).heading
}

// The records name players, so two with one name couldn't be told apart.
fn check_names_differ(names: [Line]) {
  claim if succeeds {
    every i in 0..names.size {
      every j in 0..i { names[i].text != names[j].text }
    }
  }

  var seen = Set<Text>()
  for name in names {
    if name.text.is_empty() { fail name.error("the name is missing") }
    if seen.has(name.text) { fail name.error("{name.text} is listed twice") }
    seen.add(name.text)
  }
}

fn Line.columns(self) -> List<Text> { @text.split('|').map(column => Text(column.trim())) }

fn Line.number_in(self, word: Str) -> Runs {
  number = word.parse_digits(10) else fail @error("expected a number, but found '{word}'")
  Runs.of(number) else fail @error("{word} is too large")
}

fn read_scores(line: Line) -> List<Runs> {
  scores = line.text.words().map(word => line.number_in(word))
  if scores.has(0) { fail line.error("list only the balls that were scored from") }
  scores
}

fn read_list(entries: [Entry], keyword: Keyword) -> List<Runs> {
  if heading_of(entries, keyword) is some(line) { read_scores(line) } else { [] }
}

fn read_total(line: Line) -> Total {
  (runs, some(wickets)) =
    line.text.cut('/') else fail line.error("expected runs and wickets, as in 'total 45/3'")
  Total { line: line.number, runs: line.number_in(runs), wickets: line.number_in(wickets) }
}

fn read_limit(line: Line) -> Runs {
  limit = line.number_in(line.text)
  if limit == 0 { fail line.error("expected a number from 1") }
  limit
}

fn read_crossing(line: Line) -> Bool {
  match line.text {
    "may-cross" => true
    "never-cross" => false
    else => fail line.error("expected 'catches may-cross' or 'catches never-cross'")
  }
}

fn read_batter(entry: Entry, bowlers: [Bowler]) -> Batter {
  line = entry.heading
  columns = line.columns()
  if columns.size < 4 {
    fail line.error("expected 'batter NAME | HOW OUT | BOWLER | RUNS', and perhaps '| fell at N'")
  }

  // The balls faced come last, and only a fall may come between them and the runs.
  faced = if columns.size > 4 { count_of_balls(columns[columns.size - 1]) } else { none }
  between = columns[4..columns.size - Int(faced is not none)]
  if between.size > 1 or between.any(column => not column.starts_with("fell at ")) {
    fail line.error("expected 'fell at N', 'N balls' or both, in that order, after the runs")
  }

  Batter {
    line: line.number,
    name: columns[0],
    out: read_dismissal(line, columns[1], columns[2], between.first(), bowlers),
    runs: line.number_in(columns[3]),
    balls: faced.map(count => line.number_in(count.trim())),
    strokes: entry.rows.flat_map(read_scores),
  }
}

fn count_of_balls(column: Str) -> Str? {
  column.strip_suffix(" balls") else column.strip_suffix(" ball")
}

fn read_dismissal(line: Line, words: Str, name: Str, fall: Str?, bowlers: [Bowler]) -> Dismissal? {
  if words == "not out" {
    if name.is_empty() and fall is none { return none }
    fail line.error("a batter who is not out has no bowler and no fall of wicket")
  }

  how = How.all.first_where(how => how.words == words)
    else fail line.error("expected one of not out, {How.all.map(each => each.words).join(", ")}")
  var dismissal = Dismissal { how, bowler: none, fell_at: none }
  if not name.is_empty() {
    if not how.is_bowlers { fail line.error("no bowler is credited with '{words}'") }
    dismissal.bowler = bowlers.find_where(bowler => bowler.name == name)
      else fail line.error("{name} isn't one of the bowlers")
  }

  dismissal.fell_at = fall.map(column => line.number_in(column.trim_prefix("fell at ").trim()))
  dismissal
}

fn read_bowler(entry: Entry) -> Bowler {
  line = entry.heading
  [name, figures] = line.columns() else fail line.error("expected 'bowler NAME | FIGURES'")
  Bowler {
    line: line.number,
    name,
    figures: read_figures(line, figures),
    overs: entry.rows.map(read_over),
  }
}

fn read_figures(line: Line, text: Str) -> Figures {
  [bowled, maidens, runs, wickets] = text.split('-').list()
    else fail line.error("expected overs, maidens, runs and wickets, as in '3.4-1-17-2'")
  (overs, part) = bowled.cut('.')
  balls = if part is some(digits) { line.number_in(digits) } else { 0 }
  if balls >= cricket.balls_per_over { fail line.error("a part of an over has at most five balls") }

  Figures {
    valid_balls: line.number_in(overs) * cricket.balls_per_over + balls,
    maidens: line.number_in(maidens),
    runs: line.number_in(runs),
    wickets: line.number_in(wickets),
  }
}

fn read_over(line: Line) -> Over {
  (label, rest) = line.text.cut(':')
  number: Runs? = if rest is none { none } else { line.number_in(label.trim()) }
  marks = (rest else label).words().map(word => read_mark(line, word))
  if marks.is_empty() { fail line.error("this over has no deliveries") }
  Over { line: line.number, number, marks }
}

fn read_mark(line: Line, word: Str) -> Mark {
  mark = match word.cut_text("+p") {
    (ball, some(digits)) => with_award(ball, digits)
    (ball, none) => plain_mark(ball)
  }

  mark else fail line.error("'{word}' isn't a delivery such as ., 4, W, b1, lb2, wd, wd+1 or nb+4")
}

fn with_award(ball: Str, digits: Str) -> Mark? {
  award = try Runs.of(try digits.parse_digits(10))
  if award == 0 { none } else { Mark { ..(try plain_mark(ball)), award } }
}

fn plain_mark(word: Str) -> Mark? {
  match word.cut('+') {
    (".", none) => Mark {}
    ("wd", none) => Mark { call: :wide }
    ("nb", none) => Mark { call: :no_ball }
    ("wd", some(outcome)) => mark_for(:wide, outcome)
    ("nb", some(outcome)) => mark_for(:no_ball, outcome)
    else => mark_for(:fair, word)
  }
}

// No bowler takes a wicket with a no-ball, and the byes from a wide are scored as wides.
fn mark_for(call: Call, outcome: Str) -> Mark? {
  if outcome == "W" {
    return if call == :no_ball { none } else { Mark { call, is_wicket: true } }
  }

  var mark = Mark { call }, digits = outcome
  if call != :wide {
    if outcome.strip_prefix("b") is some(rest) {
      mark.credit = :byes
      digits = rest
    }

    if outcome.strip_prefix("lb") is some(rest) {
      mark.credit = :leg_byes
      digits = rest
    }
  }

  mark.runs = try Runs.of(try digits.parse_digits(10))
  if mark.runs == 0 { none } else { mark }
}
