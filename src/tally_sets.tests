test "raising a set of tallies raises each of them" (tallies: List<u8>, rise: u8) {
  expect raised(Tallies.of(tallies.map(tally => Size(tally))), rise).list()
    == Tallies.of(tallies.map(tally => Size(Int(tally) + rise))).list()
}

test "lowering a set of tallies lowers each that's high enough" (tallies: List<u8>, rise: u8) {
  expect lowered(Tallies.of(tallies.map(tally => Size(tally))), rise).list()
    == Tallies.of(tallies.filter_map(tally => Size.of(Int(tally) - rise))).list()
}
