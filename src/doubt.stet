// What the fitting sequences disagree about, in a record or in a situation.
import ./cricket { Delivery }

// The fields of a delivery's record that can be inferred. The names appear in the output. `out`
// covers `also_out` too.
pub type Field =
  | over
  | ball
  | score
  | bowler
  | striker
  | non_striker
  | call
  | bat_runs
  | extras
  | out

pub fn differs(field: Field, a: Delivery, b: Delivery) -> Bool {
  match field {
    :over => a.before.over() != b.before.over()
    :ball => a.before.ball() != b.before.ball()
    :score => a.before.runs != b.before.runs or a.before.wickets != b.before.wickets
    :bowler => a.play.bowler != b.play.bowler
    :striker => a.before.striker != b.before.striker
    :non_striker => a.before.non_striker != b.before.non_striker
    :call => a.play.call != b.play.call
    :bat_runs => a.play.runs_for(:bat) != b.play.runs_for(:bat)
    :extras => a.play.extras() != b.play.extras()
    :out => (a.departed(), a.play.exit?.how) != (b.departed(), b.play.exit?.how)
      or (a.also_departed(), a.play.exit?.partner) != (b.also_departed(), b.play.exit?.partner)
  }
}

// One delivery of the chosen sequence, and the fields in which another sequence differs there.
pub type Choice { pub readonly delivery: Delivery, pub readonly inferred: List<Field> = [] }

pub fn Choice.new(delivery: Delivery) -> Choice {
  claim result.delivery == delivery and result.inferred.is_empty()

  Choice { delivery }
}

pub fn Choice.add_rival(edit self, rival: Delivery) {
  claim @delivery == old @delivery
  claim every field: Field {
    @inferred.has(field) == ((old @inferred).has(field) or differs(field, @delivery, rival))
  }

  @inferred = Field.all.filter(field => @inferred.has(field) or differs(field, @delivery, rival))
}

// Puts `delivery` in the place of the one that the rivals were compared with. Whatever those agreed
// on with the old one, they agree on with the new, unless it's now marked.
pub fn Choice.prefer(edit self, delivery: Delivery) {
  claim @delivery == delivery
  claim every field: Field {
    @inferred.has(field) == ((old @inferred).has(field) or differs(field, old @delivery, delivery))
  }

  @add_rival(delivery)
  @delivery = delivery
}

// So it doesn't matter which of the deliveries the others are compared with.
pub proof fn agreement_is_shared(field: Field, first: Delivery, a: Delivery, b: Delivery) {
  require not differs(field, first, a), not differs(field, first, b)
  claim not differs(field, a, b)
}

// The parts of a situation that can be inferred. The names appear in the output.
pub type Key = next | score | needed | bowler | striker | non_striker | batters | bowlers
pub type BatterField = status | runs | balls
pub type BowlerField = balls | maidens | runs | wickets

// What's inferred in one situation. The players are in the book's order.
pub data Doubts {
  keys: List<Key>,
  batters: List<List<BatterField>>,
  bowlers: List<List<BowlerField>>,
}
