// A moment is the point straight after so many valid balls, before any wide or no-ball that
// follows. Sequences may reach it at different record numbers.
import ./cricket { balls_per_over }

pub type Index = Size

// In overs and balls, as in "18.3".
pub fn name(moment: Index) -> Text { "{moment / balls_per_over}.{moment % balls_per_over}" }

// The moments whose situations are wanted. `too_late` is one that no innings is long enough for.
pub type Asked = all | only(Index) | too_late

// `text` is "all", or a moment such as "18.3" or "18".
pub fn parse(text: Str) -> Asked? {
  if text == "all" { return :all }
  (overs, part) = text.cut('.')
  if overs.is_empty() or not overs.bytes.all(byte => byte.is_digit()) { return none }
  [digit] = (part else "0").bytes else return none
  balls = try digit.to_digit(balls_per_over)

  if overs.to_int() is some(count)
      and count.checked_mul(balls_per_over) is some(start)
      and Index.of(i128(start) + balls) is some(moment) {
    :only(moment)
  } else {
    :too_late
  }
}

pub fn Asked.has(self, moment: Index) -> Bool { self == :all or self == :only(moment) }
