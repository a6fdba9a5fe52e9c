// How far a sequence has got through the batters' scores and the lists of byes, and so what the
// next mark in a bowler's analysis can mean.
import ./cricket { Credit, Exit, How, Play, Role, Runs, Situation }
import ./scorebook { Book, Dismissal, Mark }

pub type Progress {
  pub readonly situation: Situation = Situation {},
  striker_strokes: Size = 0,  // how many of their scores each batter has made
  non_striker_strokes: Size = 0,
  byes: ByesUsed,
  leg_byes: ByesUsed,
  no_ball_extras: Int,  // the runs still to come from no-balls that are in no batter's scores
}

// `unmarked` counts those still to come that no mark shows, and so have to hide behind a dot.
// `spacing` is how many balls there would be between them if they were spread evenly.
data ByesUsed { used: Size = 0, unmarked: Int, spacing: Int }

fn ByesUsed.new(marks: [Mark], credit: Credit, listed: Size) -> ByesUsed {
  ByesUsed {
    unmarked: listed - marks.count(mark => mark.credit == credit),
    spacing: marks.count(mark => mark.call == :fair) / (listed + 1),
  }
}

pub fn Progress.new(book: Book) -> Progress {
  marks = book.marks()
  Progress {
    byes: ByesUsed.new(marks, :byes, book.byes.size),
    leg_byes: ByesUsed.new(marks, :leg_byes, book.leg_byes.size),
    no_ball_extras: marks.filter(mark => mark.may_be_stroke()).sum(mark => Int(mark.runs))
      - book.batters.sum(batter => Int(batter.runs)),
  }
}

// Tells apart the sequences that have used the same marks. The rest of a Progress, such as the
// score, follows from those marks and this.
pub type Summary { batters: [u32; 2], strokes: [u32; 2], byes: u32, leg_byes: u32 }

pub fn Progress.summary(self) -> Summary {
  Summary {
    batters: [u32(@situation.striker), u32(@situation.non_striker)],
    strokes: [u32(@striker_strokes), u32(@non_striker_strokes)],
    byes: u32(@byes.used),
    leg_byes: u32(@leg_byes.used),
  }
}

// However a Summary is packed, it loses nothing that the marks don't settle.
pub proof fn summary_loses_nothing(a: Progress, b: Progress) {
  require a.summary() == b.summary()
  claim a.situation.striker == b.situation.striker
    and a.situation.non_striker == b.situation.non_striker
    and a.striker_strokes == b.striker_strokes
    and a.non_striker_strokes == b.non_striker_strokes
    and a.byes.used == b.byes.used
    and a.leg_byes.used == b.leg_byes.used
}

fn Progress.strokes_made(self, batter: Size) -> Size {
  if batter == @situation.striker { return @striker_strokes }
  if batter == @situation.non_striker { return @non_striker_strokes }
  0  // They're still to come in.
}

// `play` has to be one of the readings of `mark`.
pub fn Progress.after(self, mark: Mark, play: Play) -> Progress {
  var next = self
  if play.runs_for(:bat) > 0 { next.striker_strokes += 1 }
  if play.credit == :byes { next.byes.use(mark) }
  if play.credit == :leg_byes { next.leg_byes.use(mark) }
  if play.call == :no_ball { next.no_ball_extras -= play.runs_for(:call) }

  situation = @situation.after(play)
  Progress {
    ..next,
    situation,
    striker_strokes: next.strokes_made(situation.striker),
    non_striker_strokes: next.strokes_made(situation.non_striker),
  }
}

fn ByesUsed.use(edit self, mark: Mark) {
  @used += 1
  if mark.credit is none { @unmarked -= 1 }
}

// Whether the innings can end here with nothing in the book left over. If the last ball took a
// wicket, one of the batters at the crease may be a newcomer who isn't in the book.
pub fn Progress.is_complete(self, book: Book) -> Bool {
  @byes.used == book.byes.size
    and @leg_byes.used == book.leg_byes.size
    and @situation.next_batter() >= book.batters.size
    and [@situation.striker, @situation.non_striker].all(index => {
      batter = book.batters.get(index) else return true
      batter.out is none and @strokes_made(index) == batter.strokes.size
    })
}

// Passes `visit` each play that `mark` could stand for at this point, the likelier first.
pub fn Progress.each_reading(self, book: Book, bowler: Size, mark: Mark, visit: fn(Play)) {
  if not @can_bat(book, :striker) or not @can_bat(book, :non_striker) { return }

  @each_score(book, mark, (runs, credit) => {
    play = Play { bowler, call: mark.call, runs, credit }
    if not mark.is_wicket { visit(play) }
    for who in Role.all {
      out = @due_dismissal(book, play, who) else continue
      if not allows(mark, bowler, who, out) { continue }
      visit(Play { ..play, exit: Exit { who, how: out.how } })
      if may_cross(book, out.how) {
        visit(Play { ..play, exit: Exit { who, how: out.how, has_crossed: true } })
      }
    }
  })
}

// Play can't go on without a batter, or with one who should have been out by now.
fn Progress.can_bat(self, book: Book, who: Role) -> Bool {
  batter = book.batters.get(@situation.batter(who)) else return false
  not (batter.out?.fell_at is some(score) and score < @situation.runs)
}

fn Progress.each_score(self, book: Book, mark: Mark, visit: fn(Runs, Credit)) {
  if mark.credit is some(credit) {
    if @next_byes(book, credit) == mark.runs { visit(mark.runs, credit) }
  } else if mark.runs > 0 {
    stroke = book.batters[@situation.striker].strokes.get(@striker_strokes)
    if mark.may_be_stroke() and stroke == mark.runs { visit(mark.runs, :bat) }
    if mark.call == :wide or (mark.call == :no_ball and mark.runs <= @no_ball_extras) {
      visit(mark.runs, :call)
    }
  } else if mark.call == :wide or mark.is_wicket {
    visit(0, :bat)
  } else {
    // If the plain dot always came first, the chosen sequence would save its byes for the end.
    @each_hidden_bye(book, is_due: true, visit: visit)
    visit(0, :bat)
    @each_hidden_bye(book, is_due: false, visit: visit)
  }
}

fn Progress.each_hidden_bye(self, book: Book, is_due: Bool, visit: fn(Runs, Credit)) {
  for (credit, byes) in [(Credit.byes, @byes), (Credit.leg_byes, @leg_byes)] {
    if is_due != (@situation.valid_balls >= (byes.used + 1) * byes.spacing) { continue }
    if byes.unmarked > 0 and @next_byes(book, credit) is some(runs) { visit(runs, credit) }
  }
}

fn Progress.next_byes(self, book: Book, credit: Credit) -> Runs? {
  match credit {
    :byes => book.byes.get(@byes.used)
    :leg_byes => book.leg_byes.get(@leg_byes.used)
    :bat | :call => none
  }
}

// A batter's dismissal, if after `play` they've made all their scores and the team's is right.
fn Progress.due_dismissal(self, book: Book, play: Play, who: Role) -> Dismissal? {
  index = @situation.batter(who)
  batter = book.batters[index]
  out = try batter.out
  made = @strokes_made(index) + Int(who == :striker and play.runs_for(:bat) > 0)
  if made < batter.strokes.size { return none }
  if out.fell_at is some(score) and score != @situation.runs + play.team_runs() { return none }
  out
}

// A bowler's wicket needs a W, and any other exit needs there to be none.
fn allows(mark: Mark, bowler: Size, who: Role, out: Dismissal) -> Bool {
  if not out.how.is_bowlers { return not mark.is_wicket }
  mark.is_wicket
    and who == :striker
    and (out.bowler is none or out.bowler == bowler)
    and (mark.call == :fair or out.how is :stumped | :hit_wicket)
}

fn may_cross(book: Book, how: How) -> Bool {
  match how {
    :run_out | :obstructing => true
    :caught => book.may_cross_on_catch
    :bowled | :lbw | :stumped | :hit_wicket | :retired_out | :retired => false
  }
}
