// A moment is the point straight after so many valid balls, before any wide or no-ball that
// follows. Sequences may reach it at different record numbers.
import ./cricket { balls_per_over }

pub type Index = Size

// In overs and balls, as in "18.3".
pub fn name(moment: Index) -> Text { "{moment / balls_per_over}.{moment % balls_per_over}" }

// The moments whose situations are wanted.
pub type Asked = all | only(Index)

pub fn Asked.has(self, moment: Index) -> Bool { self == :all or self == :only(moment) }
