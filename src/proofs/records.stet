// Why the records keep the promises that the deliveries were checked for.
part of records

spec fn shows(book: Book, record: Record, delivery: Delivery) -> Bool {
  Delivery { before, play } = delivery
  names_players_in(book, delivery)
    and record.over == before.over()
    and record.ball == before.ball()
    and record.score.runs == before.runs
    and record.score.wickets == before.wickets
    and record.bowler == book.bowlers[play.bowler].name
    and record.striker == book.batters[before.striker].name
    and record.non_striker == book.batters[before.non_striker].name
    and record.call == play.call
    and record.bat_runs == play.runs_for(:bat)
    and record.extras == play.extras()
    and record.out?.how == play.exit?.how
    and (play.exit is not some(exit)
      or record.out?.batter == book.batters[before.batter(exit.who)].name)
    and (record.also_out is none) == (play.exit?.partner is none)
    and promises.also_out(record)?.how == play.exit?.partner
    and (delivery.also_departed() is not some(second)
      or promises.also_out(record)?.batter == book.batters[second].name)
}

spec fn all_show(book: Book, records: [Record], deliveries: [Delivery]) -> Bool {
  records.size == deliveries.size
    and every at in 0..records.size { shows(book, records[at], deliveries[at]) }
}

proof fn total_carries_over(book: Book, records: [Record], deliveries: [Delivery]) {
  require all_show(book, records, deliveries)
  require every each in deliveries { verify.is_lawful(book, each.play) }
  claim records.sum(promises.scored) == deliveries.sum(each => each.play.team_runs())
  claim records.sum(promises.wickets) == deliveries.sum(each => each.play.wickets())
}

proof fn extras_carry_over(book: Book, records: [Record], deliveries: [Delivery]) {
  require all_show(book, records, deliveries)
  require verify.are_scores_of(:byes, deliveries, book.byes)
  require verify.are_scores_of(:leg_byes, deliveries, book.leg_byes)
  require verify.are_awards_of(deliveries, book.penalties)
  claim promises.give_extras(records, book)

  column_carries_over(
    records.map(each => each.extras.byes),
    deliveries.map(each => each.play.runs_for(:byes)),
  )
  column_carries_over(
    records.map(each => each.extras.leg_byes),
    deliveries.map(each => each.play.runs_for(:leg_byes)),
  )
  column_carries_over(
    records.map(each => each.extras.penalties),
    deliveries.map(each => each.play.award),
  )
}

proof fn column_carries_over(shown: [Int], played: [Runs]) {
  require shown.size == played.size, every at in 0..shown.size { shown[at] == played[at] }
  claim shown.filter(runs => runs > 0) == played.filter(runs => runs > 0).map(runs => Int(runs))

  if shown.size > 0 {
    column_carries_over(shown[..shown.size - 1], played[..shown.size - 1])
  }
}

proof fn runs_carry_over(book: Book, records: [Record], deliveries: [Delivery], index: Size) {
  require book.has_distinct_names(), all_show(book, records, deliveries)
  require index < book.batters.size
  require verify.runs_off_bat(index, deliveries) == book.batters[index].runs
  claim promises.give_runs(records, book.batters[index])
}

proof fn balls_carry_over(book: Book, records: [Record], deliveries: [Delivery], index: Size) {
  require book.has_distinct_names(), all_show(book, records, deliveries)
  require index < book.batters.size
  claim promises.balls_faced(book.batters[index].name, records)
    == verify.balls_faced(index, deliveries)
}

proof fn resumptions_carry_over(book: Book, records: [Record], deliveries: [Delivery]) {
  require book.has_distinct_names(), all_show(book, records, deliveries)
  require verify.all_resume_after_a_break(book, deliveries)
  claim promises.all_resume_after_a_break(records, book)
}

proof fn figures_carry_over(book: Book, records: [Record], deliveries: [Delivery], index: Size) {
  require book.has_distinct_names(), all_show(book, records, deliveries)
  require every each in deliveries { verify.is_lawful(book, each.play) }
  require index < book.bowlers.size

  spec bowler = book.bowlers[index]
  spec bowled = deliveries.filter(each => each.play.bowler == index)

  require verify.come_to(bowled, bowler.figures)

  claim promises.give_figures(records, bowler)

  spec own = records.filter(each => each.bowler == bowler.name)
  name_picks_bowler(book, records, deliveries, index)
  sums_carry_over(book, own, bowled)
  maidens_carry_over(book, own, bowled)
}

proof fn name_picks_bowler(book: Book, records: [Record], deliveries: [Delivery], index: Size) {
  require book.has_distinct_names(), all_show(book, records, deliveries)
  require index < book.bowlers.size
  claim all_show(
    book,
    records.filter(each => each.bowler == book.bowlers[index].name),
    deliveries.filter(each => each.play.bowler == index),
  )

  if records.size > 0 {
    name_picks_bowler(book, records[..records.size - 1], deliveries[..records.size - 1], index)
  }
}

proof fn sums_carry_over(book: Book, records: [Record], bowled: [Delivery]) {
  require all_show(book, records, bowled)
  require every each in bowled { verify.is_lawful(book, each.play) }
  claim records.count(each => each.call == :fair) == bowled.count(each => each.play.call == :fair)
  claim records.sum(promises.charged) == bowled.sum(each => each.play.runs_conceded())
  claim records.count(promises.is_bowlers_wicket)
    == bowled.count(each => verify.is_bowlers_wicket(each.play))
}

proof fn maidens_carry_over(book: Book, records: [Record], bowled: [Delivery]) {
  require all_show(book, records, bowled)
  require every each in bowled { verify.is_lawful(book, each.play) }
  decreases records.size
  claim promises.maidens(records) == verify.maidens(bowled)

  if records.size > 0 {
    prove identical(records.map(each => each.over), bowled.map(each => each.before.over()))
    spec end = records.chunks_by(each => each.over)[0].size
    prove bowled.chunks_by(each => each.before.over())[0].size == end
    prove promises.is_maiden(records[..end]) == verify.concedes_nothing(bowled[..end])
    maidens_carry_over(book, records[end..], bowled[end..])
  }
}

proof fn counts_carry_over(book: Book, records: [Record], innings: Innings, at: Size) {
  require all_show(book, records, innings.deliveries)
  require every each in innings.deliveries { verify.is_lawful(book, each.play) }
  require at < records.size, records[at].number == at + 1
  claim promises.carries_on_from(records[..at], records[at])

  total_carries_over(book, records[..at], innings.deliveries[..at])
  sums_carry_over(book, records[..at], innings.deliveries[..at])
}
