import ./testing/dates { day }

fn History.names_on(self, standard: StandardName) -> List<Text> {
  @jobs_where(job => job.standard == standard).map(job => Text(job.instrument))
}

test "a job that replaces another takes no room, and the oldest makes room for a new one" {
  var history = History.new()
  for i, name in ["a", "b", "a"] {
    history.remember(InstrumentName(name), "volt", "ann", day(i + 1), limit: 2)
  }

  expect history.names_on("volt") == ["b", "a"] and not history.has_dropped("volt", day(1))

  history.remember("c", "ohm", "ann", day(4), limit: 2)
  expect history.names_on("volt") == ["a"] and history.names_on("ohm") == ["c"]
  expect history.has_dropped("volt", day(2)) and not history.has_dropped("volt", day(3))
  expect not history.has_dropped("ohm", day(1))
}

type Small = Int where 1 <= it <= 5
data Done { instrument: Small, standard: Int where 1 <= it <= 2, date: Small, is_withdrawn: Bool }

test "the history agrees with a plain list, whatever order the dates come in" (
  limit: Small,
  work: List<Done>,
) {
  var history = History.new(), kept = List<Done>(), dropped = List<Done>()
  for done in work {
    name = InstrumentName("i{done.instrument}")
    history.remember(name, StandardName("s{done.standard}"), "ann", day(done.date), limit)
    if done.is_withdrawn { history.note_withdrawal(name) }

    kept.retain(other => other.instrument != done.instrument)
    kept.push(done)
    if kept.size > limit { dropped.push(kept.remove(0)) }

    expect history.withdrawn == Set.of(
      kept.filter(job => job.is_withdrawn).map(job => InstrumentName("i{job.instrument}"))
    )
    for number in 1..=2 {
      standard = StandardName("s{number}")
      expect history.names_on(standard)
        == kept.filter(job => job.standard == number).map(job => "i{job.instrument}")
      for since in 1..=6 {
        expect history.has_dropped(standard, day(since))
          == dropped.any(job => job.standard == number and job.date >= since)
      }
    }
  }
}
