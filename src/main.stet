// scorebook [FILE]
//
// Reads one innings from a scorebook, and prints its deliveries in order.
import cli
import io
import system
import ./parse
import ./reconstruct
import ./records
import ./scorebook { Book }
import ./search

const exit_no_fit: u8 = 1
const exit_unreadable: u8 = 2
const exit_output_lost: u8 = 3

// Turns a cricket scorebook into one sequence of deliveries, and marks what had to be inferred.
data Options {
  file: cli.FileOrDash?,  // the scorebook, or standard input if there's none
}

Options is cli.Cli { file as "FILE" }

fn read_book(file: cli.FileOrDash?) -> Book {
  bytes = io.reader_or_stdin(file?.path()).read_all()
  parse.book(bytes.utf8()
    else fail parse.Unreadable { line: none, message: "the book isn't UTF-8" })
}

fn complain(line: Int?, message: Str) {
  place = if line is some(number) { "line {number}: " } else { "" }
  Log.line("scorebook: {system.unquoted_line(place + message)}")
}

fn warn_of_long_search() {
  complain(none, "still searching, which may take a lot of memory: numbering some overs would help")
}

fn explain(book: Book, furthest: search.NoFit) -> Text {
  at = furthest.situation
  attempt = "no sequence of deliveries fits the book: the best attempt"
  if furthest.deliveries == book.marks().size {
    rest = if book.penalties.is_empty() { " or a bye" } else { ", a bye or a penalty" }
    return "{attempt} bowls every ball, but leaves a batter, a score, a dismissal{rest} unused"
  }

  stop = "{attempt} stops at over {at.over()}, ball {at.ball()}, on {at.runs}/{at.wickets}"
  if book.target is some(target) and at.runs >= target {
    return "{stop}, having reached the target of {target}"
  }

  striker = book.batters.get(at.striker)?.name else "nobody"
  partner = book.batters.get(at.non_striker)?.name else "nobody"
  "{stop}, with {striker} on strike and {partner} at the other end"
}

fn print_report(report: records.Report) {
  claim if succeeds { io.printed() == report.json().bytes }

  io.with_stdout(add => add(report.json()))
}

fn main() -> u8 {
  // The only records that are printed are those of the book that was read, and only once.
  claim never uses Stdout except [print_report, cli.read, cli.report]
  claim print_report.calls.size <= 1
  claim before print_report(report) {
    any read_book(_) returned book {
      any reconstruct.from_book(checked, _, _) returned found {
        checked == book and records.report(book, found) returned report
      }
    }
  }

  options = cli.read<Options>("scorebook") catch e { return cli.report(e) }
  book = read_book(options.file) catch e {
    match e {
      parse.Unreadable(fault) => complain(fault.line, fault.message)
      io.Error(reason) => complain(none, "{reason}")
    }

    return exit_unreadable
  }

  found = reconstruct.from_book(book, warn_of_long_search) catch e {
    match e {
      reconstruct.DoesNotAddUp(sums) => for each in sums.mismatches {
        complain(each.line, each.message)
      }
      search.NoFit(furthest) => complain(none, explain(book, furthest))
    }

    return exit_no_fit
  }

  print_report(records.report(book, found)) catch e {
    complain(none, "the output is incomplete: {e}")
    return exit_output_lost
  }

  0
}
