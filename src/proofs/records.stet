// Why the records keep the promises that the deliveries were checked for.
part of records

spec fn shows(book: Book, record: Record, delivery: Delivery) -> Bool {
  Delivery { before, play } = delivery
  names_players_in(book, delivery)
    and record.over == before.over()
    and record.ball == before.ball()
    and record.score.runs == before.runs
    and record.score.wickets == before.wickets
    and record.bowler == book.bowlers[play.bowler].name
    and record.striker == book.batters[before.striker].name
    and record.non_striker == book.batters[before.non_striker].name
    and record.call == play.call
    and record.bat_runs == play.runs_for(:bat)
    and record.extras == play.extras()
    and record.out?.how == play.exit?.how
    and (play.exit is not some(exit)
      or record.out?.batter == book.batters[before.batter(exit.who)].name)
}

spec fn all_show(book: Book, records: [Record], deliveries: [Delivery]) -> Bool {
  records.size == deliveries.size
    and every at in 0..records.size { shows(book, records[at], deliveries[at]) }
}

proof fn total_carries_over(book: Book, records: [Record], deliveries: [Delivery]) {
  require all_show(book, records, deliveries)
  require every each in deliveries { verify.is_lawful(book, each.play) }
  claim records.sum(promises.scored) == deliveries.sum(each => each.play.team_runs())
  claim records.count(promises.is_wicket) == deliveries.count(each => each.play.takes_wicket())
}

proof fn runs_carry_over(book: Book, records: [Record], deliveries: [Delivery], index: Size) {
  require book.has_distinct_names(), all_show(book, records, deliveries)
  require index < book.batters.size
  require verify.runs_off_bat(index, deliveries) == book.batters[index].runs
  claim promises.give_runs(records, book.batters[index])
}
