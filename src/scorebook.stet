// One innings, as a scorebook has it. Each `line` is a line of the text that it was read from.
import ./cricket { Call, Credit, How, Runs }

pub data Book {
  batters: List<Batter>,  // in the order that they came in
  bowlers: List<Bowler>,  // in the order that they came on
  byes: List<Runs>,       // in the order that they were scored
  leg_byes: List<Runs>,
  penalties: List<Runs>,
  total: Total,
  may_cross_on_catch: Bool = true,
  allowance: Allowance? = none,
  target: Runs? = none,  // the score that wins
}

// The most overs that the innings could last.
pub data Allowance { line: Int, overs: Runs }

pub data Total { line: Int, runs: Runs, wickets: Runs }

// `strokes` has only the balls that the batter scored from. `out` is none for "not out". `balls`
// is all that they faced, with no-balls and without wides, if the book gives that.
pub data Batter {
  line: Int,
  name: Text,
  runs: Runs,
  strokes: List<Runs>,
  out: Dismissal?,
  balls: Runs? = none,
}

// `bowler` and `fell_at`, the team's score when the batter left, are none if the book omits them.
pub data Dismissal { how: How, bowler: Size?, fell_at: Runs? }

pub data Bowler { line: Int, name: Text, figures: Figures, overs: List<Over> }

pub data Figures { valid_balls: Int, maidens: Int, runs: Int, wickets: Int }

pub const no_figures = Figures { valid_balls: 0, maidens: 0, runs: 0, wickets: 0 }

pub fn Figures.plus(self, more: Figures) -> Figures {
  Figures {
    valid_balls: @valid_balls + more.valid_balls,
    maidens: @maidens + more.maidens,
    runs: @runs + more.runs,
    wickets: @wickets + more.wickets,
  }
}

Figures is Shown {
  fn text(self) -> Text {
    overs = @valid_balls / cricket.balls_per_over
    balls = @valid_balls % cricket.balls_per_over
    "{overs}{if balls > 0 { ".{balls}" } else { "" }}-{@maidens}-{@runs}-{@wickets}"
  }
}

// `number` is the over's place in the innings, from 1, if the scorer wrote it down.
pub data Over { line: Int, number: Runs?, marks: List<Mark> }

// One delivery in a bowler's analysis. `credit` is none where the mark doesn't say whose the runs
// are. A mark with no runs may hide byes, and any mark may hide a run out. `award` is 0 where no
// penalty runs are marked, and such a mark may hide some.
pub data Mark {
  call: Call = :fair,
  runs: Runs = 0,
  credit: Credit? = none,
  is_wicket: Bool = false,
  award: Runs = 0,
}

// The runs from a fair ball are always a batter's, and those from a no-ball may be.
pub fn Mark.may_be_stroke(self) -> Bool { @runs > 0 and @credit is none and @call != :wide }

pub fn Over.valid_balls(self) -> Int { @marks.count(mark => mark.call == :fair) }

pub fn Over.is_complete(self) -> Bool { @valid_balls() == cricket.balls_per_over }

// Byes and leg byes that are marked in the analysis aren't charged to the bowler.
fn Mark.runs_conceded(self) -> Int {
  @call.penalty + if @credit is none { @runs } else { 0 }
}

// What the over's marks add to its bowler's figures.
pub fn Over.figures(self) -> Figures {
  runs = @marks.sum(mark => mark.runs_conceded())
  Figures {
    valid_balls: @valid_balls(),
    maidens: Int(@is_complete() and runs == 0),
    runs,
    wickets: @marks.count(mark => mark.is_wicket),
  }
}

// What the bowler's marks come to, which needn't be the `figures` that the book gives.
pub fn Bowler.marked_figures(self) -> Figures {
  var total = no_figures
  for over in @overs { total = total.plus(over.figures()) }
  total
}

// The records name players, so they mean nothing if two batters or two bowlers share a name.
pub spec fn Book.has_distinct_names(self) -> Bool {
  (every i in 0..@batters.size {
    every j in 0..i { @batters[i].name != @batters[j].name }
  })
    and (every i in 0..@bowlers.size {
      every j in 0..i { @bowlers[i].name != @bowlers[j].name }
    })
}

// The place of NAME, if the batter at `index` is "NAME (resumed)" and the book lists both.
pub fn Book.first_line_of(self, index: Int) -> Size? {
  name = try (try @batters.get(index)).name.strip_suffix(" (resumed)")
  @batters.find_where(batter => batter.name == name)
}

pub fn Book.over_count(self) -> Int { @bowlers.sum(bowler => bowler.overs.size) }

// Every mark in the book, bowler by bowler.
pub fn Book.marks(self) -> List<Mark> {
  @bowlers.flat_map(bowler => bowler.overs.flat_map(over => over.marks))
}
