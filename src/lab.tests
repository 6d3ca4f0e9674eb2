fn date(text: Str) -> time.Date { time.Date.parse(text) else panic("not a date") }

test "instruments rank by deadline, and then by which was added first" {
  var lab = Lab.new()
  lab.add_standard("volt")
  lab.add_instrument("far", "volt", date("9999-12-31"))
  lab.add_instrument("tie-z", "volt", date("2027-02-01"))
  lab.add_instrument("tie-a", "volt", date("2027-02-01"))
  lab.add_instrument("overdue", "volt", date("2026-12-31"))
  expect lab.queue(0).rows.map(row => Text(row.name)) == ["overdue", "tie-z", "tie-a", "far"]
}

test "a listing shows a thousand rows at a time" {
  var lab = Lab.new()
  lab.add_standard("volt")
  for i in 0..1_001 {
    lab.add_instrument(InstrumentName("i{i}"), "volt", date("2027-02-01"))
  }

  expect lab.queue(0).rows.size == 1_000 and lab.queue(0).total == 1_001
  expect lab.queue(1_000).rows.map(row => Text(row.name)) == ["i1000"]
  expect lab.queue(5_000).rows.is_empty()
}
