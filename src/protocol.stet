// Parses a line into a request. README.md lists them.
import time
import ./names { InstrumentName, StandardName, Technician }
import ./records { Report }
import ./refusal { Refusal }

// A request keeps its name in every file that it passes through, down to the Lab's method.
pub type Request =
  | add_standard(StandardName)
  | add_instrument(name: InstrumentName, standard: StandardName, deadline: time.Date)
  | withdraw(InstrumentName)
  | certify(StandardName, last_day: time.Date)
  | suspend(StandardName)
  | redo(StandardName, since: time.Date, deadline: time.Date)
  | list_queue(skip: Size)
  | list_standards(skip: Size)
  | list_certificates(skip: Size)
  | trace(StandardName, skip: Size)
  | count_waiting
  | sign_in(Technician)
  | hand_out
  | hand_out_more(StandardName)
  | report(Report)

pub fn parse(line: [u8]) -> Request {
  match line.utf8_lossy().words().list() {
    ["STANDARD", name] => :add_standard(parse_standard(name))
    ["INSTRUMENT", name, standard, deadline] =>
      :add_instrument(parse_instrument(name), parse_standard(standard), parse_date(deadline))
    ["WITHDRAW", name] => :withdraw(parse_instrument(name))
    ["CERTIFY", name, last_day] => :certify(parse_standard(name), parse_date(last_day))
    ["SUSPEND", name] => :suspend(parse_standard(name))
    ["REDO", name, since, deadline] =>
      :redo(parse_standard(name), parse_date(since), parse_date(deadline))
    ["QUEUE"] => :list_queue(0)
    ["QUEUE", skip] => :list_queue(parse_skip(skip))
    ["STANDARDS"] => :list_standards(0)
    ["STANDARDS", skip] => :list_standards(parse_skip(skip))
    ["CERTIFICATES"] => :list_certificates(0)
    ["CERTIFICATES", skip] => :list_certificates(parse_skip(skip))
    ["TRACE", name] => :trace(parse_standard(name), 0)
    ["TRACE", name, skip] => :trace(parse_standard(name), parse_skip(skip))
    ["WAITING"] => :count_waiting
    ["HELLO", name] => :sign_in(parse_technician(name))
    ["NEXT"] => :hand_out
    ["MORE", name] => :hand_out_more(parse_standard(name))
    ["DONE", name] => :report(:finish(parse_instrument(name)))
    ["PUTBACK", name] => :report(:put_back(parse_instrument(name)))
    ["RETURN", name] => :report(:return_standard(parse_standard(name)))
    else => fail Refusal.bad_command
  }
}

fn parse_standard(word: Str) -> StandardName { StandardName.of(word) else fail Refusal.bad_name }

fn parse_instrument(word: Str) -> InstrumentName {
  InstrumentName.of(word) else fail Refusal.bad_name
}

fn parse_technician(word: Str) -> Technician { Technician.of(word) else fail Refusal.bad_name }

fn parse_date(word: Str) -> time.Date { time.Date.parse(word) else fail Refusal.bad_date }

fn parse_skip(word: Str) -> Size {
  number = word.parse_digits(10) else fail Refusal.bad_number
  Size.of(number) else fail Refusal.bad_number
}
