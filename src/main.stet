// scorebook [--at MOMENT] [FILE]
//
// Reads one innings from a scorebook, and prints its deliveries in order.
import cli
import io
import system
import ./cricket
import ./moments
import ./parse
import ./reconstruct
import ./records
import ./scorebook { Book }
import ./search
import ./situations { Playable }

const exit_no_fit: u8 = 1
const exit_unreadable: u8 = 2
const exit_output_lost: u8 = 3

// Turns a cricket scorebook into one sequence of deliveries, and marks what had to be inferred.
data Options {
  file: cli.FileOrDash?,  // the scorebook, or standard input if there's none
  at: Text?,  // also give the situation after so many overs, such as 18.3, or at all moments
}

Options is cli.Cli { file as "FILE", at as "--at MOMENT" }

fn read_book(file: cli.FileOrDash?) -> Book {
  bytes = io.reader_or_stdin(file?.path()).read_all()
  parse.book(bytes.utf8()
    else fail parse.Unreadable { line: none, message: "the book isn't UTF-8" })
}

fn complain(line: Int?, message: Str) {
  place = if line is some(number) { "line {number}: " } else { "" }
  Log.line("scorebook: {system.unquoted_line(place + message)}")
}

fn warn_of_long_search() {
  complain(none, "still searching, which may take a lot of memory: numbering some overs would help")
}

fn explain_no_fit(book: Book, no_fit: search.NoFit) -> Text {
  (unless, unused) = match no_fit.blame {
    :book => ("", ", but leaves {possible_leftovers(book)} unused")
    :balls_faced => (" unless the balls faced are left out", Text(""))
  }

  outcome = if no_fit.best.deliveries == book.marks().size {
    "bowls every ball{unused}"
  } else {
    explain_stop(book, no_fit.best.situation)
  }

  "no sequence of deliveries fits the book{unless}: the best attempt {outcome}"
}

fn possible_leftovers(book: Book) -> Text {
  extras = if book.penalties.is_empty() { " or a bye" } else { ", a bye or a penalty" }
  "a batter, a score, a dismissal{extras}"
}

fn explain_stop(book: Book, at: cricket.Situation) -> Text {
  stop = "stops at over {at.over()}, ball {at.ball()}, on {at.runs}/{at.wickets}"
  if book.target is some(target) and at.runs >= target {
    return "{stop}, having reached the target of {target}"
  }

  striker = book.batters.get(at.striker)?.name else "nobody"
  partner = book.batters.get(at.non_striker)?.name else "nobody"
  "{stop}, with {striker} on strike and {partner} at the other end"
}

fn explain_late_moment(innings: cricket.Innings) -> Text {
  last = innings.deliveries.last() else return "the innings has no deliveries, and so no moments"
  "no delivery follows that moment: the last that has one is {moments.name(last.before.valid_balls)}"
}

fn print_report(report: records.Report, playable: List<Playable>?) {
  claim if succeeds { io.printed() == report.json(playable).bytes }

  io.with_stdout(add => add(report.json(playable)))
}

fn main() -> u8 {
  // The only records that are printed are those of the book that was read, and only once.
  claim never uses Stdout except [print_report, cli.read, cli.report]
  claim print_report.calls.size <= 1
  claim before print_report(report, _) {
    any read_book(_) returned book {
      any reconstruct.from_book(checked, _, _) returned found {
        checked == book and records.report(book, found) returned report
      }
    }
  }

  // Any situations are added up from those same records.
  claim before print_report(report, playable) {
    playable is not some(list) or any read_book(_) returned book {
      any situations.from_records(source, deliveries, _) returned made {
        source == book and deliveries == report.deliveries and made == list
      }
    }
  }

  options = cli.read<Options>("scorebook") catch e { return cli.report(e) }
  asked = if options.at is some(text) { moments.parse(text) } else { none }
  if options.at is not none and asked is none {
    complain(none, "--at takes 'all', or overs and up to five balls, as in 18.3")
    return exit_unreadable
  }

  book = read_book(options.file) catch e {
    match e {
      parse.Unreadable(fault) => complain(fault.line, fault.message)
      io.Error(reason) => complain(none, "{reason}")
    }

    return exit_unreadable
  }

  found = reconstruct.from_book(book, warn_of_long_search, asked) catch e {
    match e {
      reconstruct.DoesNotAddUp(sums) => for each in sums.mismatches {
        complain(each.line, each.message)
      }
      search.NoFit(no_fit) => complain(none, explain_no_fit(book, no_fit))
    }

    return exit_no_fit
  }

  if asked is some(:only(_) | :too_late) and found.doubts.is_empty() {
    complain(none, explain_late_moment(found.innings))
    return exit_unreadable
  }

  report = records.report(book, found)
  playable = asked.map(_ => situations.from_records(book, report.deliveries, found.doubts))
  print_report(report, playable) catch e {
    complain(none, "the output is incomplete: {e}")
    return exit_output_lost
  }

  0
}
