// What the game can rely on, worded from the records alone. records.report is proved to keep each
// of these. They share no arithmetic with the code that writes or checks the deliveries.
import ./records { Record }
import ./scorebook { Batter, Bowler, Total }

pub spec fn charged(record: Record) -> Int {
  record.bat_runs + record.extras.wides + record.extras.no_balls
}

pub spec fn scored(record: Record) -> Int {
  charged(record) + record.extras.byes + record.extras.leg_byes
}

pub spec fn is_wicket(record: Record) -> Bool { record.out is some(out) and out.how != :retired }

pub spec fn is_bowlers_wicket(record: Record) -> Bool {
  record.out is some(out) and out.how is :bowled | :caught | :lbw | :stumped | :hit_wicket
}

pub spec fn give_total(records: [Record], total: Total) -> Bool {
  records.sum(scored) == total.runs and records.count(is_wicket) == total.wickets
}

pub spec fn give_runs(records: [Record], batter: Batter) -> Bool {
  records.sum(each => if each.striker == batter.name { each.bat_runs } else { 0 }) == batter.runs
}

pub spec fn give_figures(records: [Record], bowler: Bowler) -> Bool {
  bowled = records.filter(each => each.bowler == bowler.name)
  bowled.count(each => each.call == :fair) == bowler.figures.valid_balls
    and maidens(bowled) == bowler.figures.maidens
    and bowled.sum(charged) == bowler.figures.runs
    and bowled.count(is_bowlers_wicket) == bowler.figures.wickets
}

pub spec fn maidens(bowled: [Record]) -> Int {
  bowled.chunks_by(each => each.over).count(is_maiden)
}

pub spec fn is_maiden(over: [Record]) -> Bool {
  over.size == 6 and every each in over { each.call == :fair and charged(each) == 0 }
}
