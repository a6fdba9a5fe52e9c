// The byes, leg byes and penalty runs that no mark shows. Nearly any dot could hide one, so
// sequences that agree in all else differ in how many they've placed, in hundreds of ways in a long
// innings. The search follows all those ways at once, as a set of tallies.
import ./cricket { Credit, Play, Runs }
import ./scorebook { Book, Mark }
import ./tally_sets { Tallies, Tally }

// The extras that a book lists, and may also mark.
pub type Kind = byes | leg_byes | penalties

pub fn Kind.from_credit(credit: Credit) -> Kind {
  match credit {
    :byes => :byes
    :leg_byes => :leg_byes
    :bat | :call => panic("only byes and leg byes have a list")
  }
}

// How many marked ones have been bowled.
pub data Marked { byes: Size = 0, leg_byes: Size = 0, penalties: Size = 0 }

pub fn Marked.after(self, mark: Mark) -> Marked {
  Marked {
    byes: @byes + Int(mark.credit == :byes),
    leg_byes: @leg_byes + Int(mark.credit == :leg_byes),
    penalties: @penalties + Int(mark.award > 0),
  }
}

// The book's three lists, arranged for looking up by tally.
pub type Ledger { byes: Column, leg_byes: Column, penalties: Column, valid_balls: Int }

data Column {
  kind: Kind,
  listed: List<Runs>,
  hidden: Size,       // how many of those no mark shows
  stride: Size,       // what placing one adds to a tally
  totals: List<Int>,  // the runs from the first so many
  // After so many marked ones, the tallies that could hide each score next.
  can_hide: List<Map<Runs, Tallies>> = [],
}

// The book has to list every extra that it marks, as the audit checks.
pub fn Ledger.new(book: Book) -> Ledger {
  marks = book.marks()
  var marked = Marked {}
  for mark in marks { marked = marked.after(mark) }

  var leg_byes = Column.new(marked, :leg_byes, book.leg_byes, stride: 1)
  var byes = Column.new(marked, :byes, book.byes, stride: leg_byes.span())
  var penalties = Column.new(marked, :penalties, book.penalties, stride: byes.span())
  tally_count = penalties.span()
  byes.index(tally_count)
  leg_byes.index(tally_count)
  penalties.index(tally_count)
  Ledger { byes, leg_byes, penalties, valid_balls: marks.count(mark => mark.call == :fair) }
}

fn Column.new(marked: Marked, kind: Kind, listed: [Runs], stride: Size) -> Column {
  var totals: List<Int> = [0]
  for at, runs in listed { totals.push(totals[at] + runs) }
  Column { kind, listed, hidden: listed.size - marked.count(kind), stride, totals }
}

// How many tallies there are for this column and those with smaller strides.
fn Column.span(self) -> Size { @stride * (@hidden + 1) }

fn Column.index(edit self, tally_count: Int) {
  for marked in 0..=@listed.size - @hidden {
    var by_runs = Map<Runs, Tallies>()
    for tally in 0..tally_count {
      if @placed(tally) == @hidden { continue }
      by_runs.get_or_insert(@listed[marked + @placed(tally)], Tallies.new()).add(tally)
    }

    @can_hide.push(by_runs)
  }
}

fn Column.placed(self, tally: Tally) -> Size { tally / @stride % (@hidden + 1) }

fn Ledger.column(self, kind: Kind) -> read Column {
  match kind {
    :byes => @byes
    :leg_byes => @leg_byes
    :penalties => @penalties
  }
}

fn Marked.count(self, kind: Kind) -> Size {
  match kind {
    :byes => @byes
    :leg_byes => @leg_byes
    :penalties => @penalties
  }
}

// How far a sequence has got down one list.
fn Column.used(self, marked: Marked, tally: Tally) -> Size { marked.count(@kind) + @placed(tally) }

// The tally of a sequence that has placed them all.
pub fn Ledger.final_tally(self) -> Tally { @penalties.span() - 1 }

// The runs that have come from all three lists.
pub fn Ledger.runs(self, marked: Marked, tally: Tally) -> Int {
  @byes.totals[@byes.used(marked, tally)]
    + @leg_byes.totals[@leg_byes.used(marked, tally)]
    + @penalties.totals[@penalties.used(marked, tally)]
}

// The score that comes next in one list.
pub fn Ledger.next(self, kind: Kind, marked: Marked, tally: Tally) -> Runs? {
  column = @column(kind)
  column.listed.get(column.used(marked, tally))
}

// Passes `visit` each score in one list that could be hidden, with those of `tallies` that have it
// next.
pub fn Ledger.each_hidden(
  self,
  kind: Kind,
  marked: Marked,
  tallies: Tallies,
  visit: fn(Runs, Tallies),
) {
  for runs, able in @column(kind).can_hide[marked.count(kind)] {
    if not tallies.has_any(able) { continue }
    visit(runs, tally_sets.common(tallies, able))
  }
}

// What `play` adds to a tally.
pub fn Ledger.rise(self, mark: Mark, play: Play) -> Size {
  hides_byes = mark.credit is none and play.credit is :byes | :leg_byes
  hides_award = mark.award == 0 and play.award > 0
  (if hides_byes { @column(Kind.from_credit(play.credit)).stride } else { 0 })
    + (if hides_award { @penalties.stride } else { 0 })
}

// Whether the next of these would have come by now, if they were spread evenly.
pub fn Ledger.is_due(self, kind: Kind, marked: Marked, tally: Tally, valid_balls: Int) -> Bool {
  column = @column(kind)
  valid_balls >= (column.used(marked, tally) + 1) * (@valid_balls / (column.listed.size + 1))
}
