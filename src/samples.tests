// Books, and parts of books, that the tests of several modules start from.

pub const village: Str = embed "../examples/village.txt"

// Two openers who neither score nor leave.
pub const idle_batters = "batter A | not out | | 0\nbatter B | not out | | 0\n"
