// Compares the fitting sequences at each moment, by going forward once more through the positions
// that backtracking has left. A position settles every figure but the balls that each batter has
// faced, which depend on the way there unless the book gives them. Those are carried along for the
// two at the crease, and put aside as each one leaves.
part of search

// The balls that the batters at the crease have faced, on all the ways to one position and tally.
data Faced { striker: Seen = :nothing, non_striker: Seen = :nothing }

fn Faced.merge(edit self, other: Faced) {
  @striker.merge(other.striker)
  @non_striker.merge(other.non_striker)
}

// A batter who isn't at the crease is still to come in.
fn Faced.by(self, progress: Progress, batter: Size) -> Seen {
  if batter == progress.striker.batter { return @striker }
  if batter == progress.non_striker.batter { return @non_striker }
  :always(0)
}

// One position's tallies, each under the balls that have been faced with it. Hundreds of tallies
// make only a few groups, so they can be followed at once, as they are in the search.
type Groups = Map<Faced, Tallies>
type Ways = Map<Progress, Groups>

// Adds a way to reach each of `tallies`. Those that had another way may have to change groups.
fn add_way(edit groups: Groups, faced: Faced, take tallies: Tallies) {
  for at in 0..groups.size {
    if not tallies.has_any(groups.value_at(at)) { continue }
    both = tally_sets.common(tallies, groups.value_at(at))
    tallies.remove_all(both)

    var merged = copy groups.key_at(at)
    merged.merge(faced)
    if merged == groups.key_at(at) { continue }
    groups.value_at(at).remove_all(both)
    groups.get_or_insert(merged, Tallies.new()).add_all(both)
  }

  if not tallies.is_empty() { groups.get_or_insert(faced, Tallies.new()).add_all(tallies) }
}

// What the sequences bring to an over. They've used the same marks, so the bowlers' figures agree.
data Arrival { bowlers: List<Figures>, ways: Ways = Map() }

type Survey {
  book: read Book,
  ledger: read Ledger,
  asked: Asked,
  variations: Map<moments.Index, Variation> = Map(),
  // For each moment, the balls faced by the batters who can have left since the one before.
  leavers: List<Map<Size, Seen>> = [],
}

// The doubts at each moment that's asked for and has a delivery after it. Call it after
// `backtrack`.
fn Search.compare_moments(edit self, asked: Asked) -> Map<moments.Index, Doubts> {
  var survey = Survey { book: @book, ledger: @ledger, asked }
  var first = Arrival { bowlers: @book.bowlers.map(_ => scorebook.no_figures) }
  first.ways[Progress.new(@book)] =
    Map.of_pairs([(Faced { striker: :always(0), non_striker: :always(0) }, Tallies.of([0]))])

  var arrivals = Map<StageId, Arrival>.of_pairs([(rota.start, first)])
  for stage, opening in @openings {
    var arrival = arrivals.swap_remove(stage) else continue
    turns = @order.turns_after(@book, stage)
    if opening.turn is some(turn) {
      var steps = List<Step>()
      _ = @strike_out(opening, turns, step => steps.push(step))
      survey.follow_over(turn, opening.behind, steps, edit arrival)
    }

    for turn in turns {
      positions = @openings[turn.stage].positions
      if positions.is_empty() { continue }
      edit next = arrivals.get_or_insert_by(turn.stage, () => Arrival { bowlers: arrival.bowlers })
      join(edit next.ways, arrival.ways, positions)
    }
  }

  survey.doubts()
}

// Adds those of `more` that lead to one of `positions`.
fn join(edit ways: Ways, more: Ways, positions: Positions) {
  for progress, groups in more {
    fitting = positions.get(progress) else continue
    for faced, tallies in groups {
      if not tallies.has_any(fitting) { continue }
      add_way(edit ways.get_or_insert(progress, Map()), faced, tally_sets.common(tallies, fitting))
    }
  }
}

// Takes `arrival` to the end of the over. `steps` are as `strike_out` gives them, last ball first.
fn Survey.follow_over(edit self, turn: Turn, behind: Size, steps: [Step], edit arrival: Arrival) {
  over = @book.bowlers[turn.bowler].overs[turn.over]
  earlier = copy arrival.bowlers[turn.bowler]
  for ball, same_ball in steps.chunks_by(step => step.ball).reversed() {
    moment = same_ball[0].from.valid_balls
    if (ball == 0 or over.marks[ball - 1].call == :fair) and @asked.has(moment) {
      @compare(moment, behind + ball + 1, turn.bowler, arrival)
    }

    var next = Ways()
    for step in same_ball {
      @follow(step, over.marks[ball], arrival.ways[step.from], edit next)
    }

    arrival.ways = next
    arrival.bowlers[turn.bowler] =
      earlier.plus(Over { ..over, marks: over.marks[..=ball] }.figures())
  }
}

fn Survey.follow(edit self, step: Step, mark: Mark, groups: Groups, edit next: Ways) {
  (before, after) = (step.from, step.from.after(@book, mark, step.play))
  rise = @ledger.rise(mark, step.play)
  edit reached = next.get_or_insert(after, Map())
  var overall = Faced {}
  for earlier, tallies in groups {
    if not tallies.has_any(step.tallies) { continue }
    faced = Faced { ..earlier, striker: earlier.striker.plus(Int(mark.call != :wide)) }
    overall.merge(faced)
    at_new_ends = Faced {
      striker: faced.by(before, after.striker.batter),
      non_striker: faced.by(before, after.non_striker.batter),
    }

    add_way(
      edit reached,
      at_new_ends,
      tally_sets.raised(tally_sets.common(tallies, step.tallies), rise),
    )
  }

  for batter in [before.striker.batter, before.non_striker.batter] {
    if after.at_crease(batter) is not none { continue }
    moment = before.valid_balls + 1  // A wide or a no-ball also comes before the next moment.
    @leavers.grow_to(moment + 1, Map())
    @leavers[moment].get_or_insert(batter, :nothing).merge(overall.by(before, batter))
  }
}

// Adds the sequences in `arrival`, which go on with `bowler` and the record numbered `next`.
fn Survey.compare(edit self, moment: moments.Index, next: Int, bowler: Size, arrival: Arrival) {
  edit seen = @variations.get_or_insert_by(moment, () => Variation.new(@book))
  seen.next.add(next)
  seen.bowler.add(bowler)
  for index, figures in arrival.bowlers { seen.bowlers[index].add(figures) }

  for progress, groups in arrival.ways {
    var overall = Faced {}
    for faced, tallies in groups {
      for tally in tallies.iter() {
        overall.merge(faced)
        seen.runs.add(progress.score(@ledger, tally))
        if seen.runs == :several { break }
      }
    }

    seen.wickets.add(progress.wickets)
    seen.striker.add(progress.striker.batter)
    seen.non_striker.add(progress.non_striker.batter)
    for index, edit batter in seen.batters {
      if progress.at_crease(index) is some(counts) {
        batter.add(:at_crease, counts.strokes, overall.by(progress, index))
      } else if index >= progress.next_batter() {
        batter.add(:to_come, 0, :always(0))
      } else {
        // `doubts` adds their balls.
        batter.add(:gone, @book.batters[index].strokes.size, :nothing)
      }
    }
  }
}

// A sequence in which a batter has left goes on through every later moment, with their balls as
// they were.
fn Survey.doubts(edit self) -> Map<moments.Index, Doubts> {
  var found = Map<moments.Index, Doubts>()
  var on_leaving = List.filled(@book.batters.size, Seen.nothing)
  last = @variations.keys().max() else return found
  for moment in 0..=last {
    if @leavers.get(moment) is some(left) {
      for batter, balls in left { on_leaving[batter].merge(balls) }
    }

    edit seen = @variations.get(moment) else continue
    for index, balls in on_leaving { seen.batters[index].balls.merge(balls) }
    found[moment] = seen.doubts(@book)
  }

  found
}
