// How the figures at one moment vary among the fitting sequences. Two sequences can differ in a
// figure long after their records agree again, so each figure is compared for itself.
import ./doubt { BatterField, BowlerField, Doubts, Key }
import ./scorebook { Book, Figures }

// The values that a figure has been seen to have.
pub type Seen = nothing | always(Int) | several

pub fn Seen.add(edit self, value: Int) { @merge(:always(value)) }

pub fn Seen.merge(edit self, other: Seen) {
  if self == :nothing {
    self = other
  } else if other != :nothing and other != self {
    self = :several
  }
}

pub fn Seen.plus(self, more: Int) -> Seen {
  if self is :always(value) { :always(value + more) } else { self }
}

pub type Status = to_come | at_crease | gone

// A batter's runs differ just if they've made a different number of their scores.
pub data BatterVariation {
  status: Seen = :nothing,
  strokes: Seen = :nothing,
  balls: Seen = :nothing,
}

pub fn BatterVariation.add(edit self, status: Status, strokes: Size, balls: Seen) {
  @status.add(Int(status))
  @strokes.add(strokes)
  @balls.merge(balls)
}

fn BatterVariation.differs(self, field: BatterField) -> Bool {
  match field {
    :status => @status == :several
    :runs => @strokes == :several
    :balls => @balls == :several
  }
}

pub data BowlerVariation {
  balls: Seen = :nothing,
  maidens: Seen = :nothing,
  runs: Seen = :nothing,
  wickets: Seen = :nothing,
}

pub fn BowlerVariation.add(edit self, figures: Figures) {
  @balls.add(figures.valid_balls)
  @maidens.add(figures.maidens)
  @runs.add(figures.runs)
  @wickets.add(figures.wickets)
}

fn BowlerVariation.differs(self, field: BowlerField) -> Bool {
  match field {
    :balls => @balls == :several
    :maidens => @maidens == :several
    :runs => @runs == :several
    :wickets => @wickets == :several
  }
}

pub data Variation {
  next: Seen = :nothing,
  runs: Seen = :nothing,
  wickets: Seen = :nothing,
  bowler: Seen = :nothing,
  striker: Seen = :nothing,
  non_striker: Seen = :nothing,
  batters: List<BatterVariation>,
  bowlers: List<BowlerVariation>,
}

pub fn Variation.new(book: Book) -> Variation {
  Variation {
    batters: List.filled(book.batters.size, BatterVariation {}),
    bowlers: List.filled(book.bowlers.size, BowlerVariation {}),
  }
}

pub fn Variation.doubts(self, book: Book) -> Doubts {
  batters = @batters.map(batter => BatterField.all.filter(field => batter.differs(field)))
  bowlers = @bowlers.map(bowler => BowlerField.all.filter(field => bowler.differs(field)))
  keys = Key.all.filter(key => match key {
    :next => @next == :several
    :score => @runs == :several or @wickets == :several
    :needed => @runs == :several and book.target is not none
    :bowler => @bowler == :several
    :striker => @striker == :several
    :non_striker => @non_striker == :several
    :batters => batters.any(fields => not fields.is_empty())
    :bowlers => bowlers.any(fields => not fields.is_empty())
  })

  Doubts { keys, batters, bowlers }
}
