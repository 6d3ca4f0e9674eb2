// Words the replies. README.md lists them.
import time
import ./calendar
import ./history { Job }
import ./lab { Bench, Certificate, Instrument, Page, Whereabouts }

pub fn bench(contents: Bench, today: time.Date) -> Text {
  claim result == match contents {
    :idle => "OK idle"
    :working(Instrument { name, standard, deadline, .. }) =>
      "OK working {name} {standard} {deadline} {calendar.days_left(today, deadline)}"
    :holding(standard) => "OK holding {standard}"
  }

  match contents {
    :idle => "OK idle"
    :working(instrument) => "OK working {describe(instrument, today)}"
    :holding(standard) => "OK holding {standard}"
  }
}

pub fn list_queue(page: Page<Instrument>, today: time.Date) -> Text {
  listing(page.total, page.rows.map(instrument => describe(instrument, today)))
}

pub fn list_standards(page: Page<Whereabouts>) -> Text {
  listing(page.total, page.rows.map(locate))
}

pub fn list_certificates(page: Page<Certificate>, today: time.Date) -> Text {
  listing(page.total, page.rows.map(row => {
    last_day = row.last_day else return "{row.standard} {row.fitness.name} - -"
    "{row.standard} {row.fitness.name} {last_day} {calendar.days_left(today, last_day)}"
  }))
}

pub fn trace(page: Page<Job>) -> Text {
  listing(page.total, page.rows.map(job => "{job.instrument} {job.technician} {job.date}"))
}

fn listing(total: Size, lines: [Text]) -> Text {
  var reply = "OK {lines.size} of {total}"
  for line in lines { reply.add("\n{line}") }
  reply
}

fn describe(instrument: Instrument, today: time.Date) -> Text {
  days = calendar.days_left(today, instrument.deadline)
  "{instrument.name} {instrument.standard} {instrument.deadline} {days}"
}

fn locate(row: Whereabouts) -> Text {
  loan = row.loan else return "{row.standard} free"
  instrument = loan.instrument else return "{row.standard} out {loan.technician}"
  "{row.standard} out {loan.technician} {instrument}"
}
