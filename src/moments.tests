expect parse("all") == :all
expect parse("18.3") == :only(111)
expect parse("18") == :only(108)
expect parse("0.0") == :only(0)

test "a moment's name reads back" (moment: Index) { expect parse(name(moment)) == :only(moment) }

test "a badly written moment isn't read" {
  text = each(
    "",
    ".",
    "3.",
    ".3",
    "3.6",
    "3.10",
    "3.05",
    "3.1.2",
    "-1",
    "+1",
    "3.-1",
    "3,1",
    " 3",
    "All",
  )
  expect parse(text) is none
}

test "a moment may be written with any number of overs" {
  expect parse(each("20000000000000000", "1537228672809129301.5", "9".repeat(30))) == :too_late
}
