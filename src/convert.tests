// Runs the program on a book's text, for tests.
import ./moments { Asked }
import ./parse
import ./reconstruct
import ./records { Record, Report }
import ./situations { Playable }

pub fn to_report(text: Str) -> Report {
  book = parse.book(text)
  records.report(book, reconstruct.from_book(book, () => {}))
}

pub fn to_records(text: Str) -> List<Record> { to_report(text).deliveries }

pub fn to_records_and_situations(text: Str, asked: Asked = :all) -> (List<Record>, List<Playable>) {
  book = parse.book(text)
  found = reconstruct.from_book(book, () => {}, asked)
  deliveries = records.report(book, found).deliveries
  (deliveries, situations.from_records(book, deliveries, found.doubts))
}

pub fn to_situations(text: Str, asked: Asked = :all) -> List<Playable> {
  to_records_and_situations(text, asked).1
}
