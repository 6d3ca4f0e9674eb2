// Counts the days until a recall deadline.
import time
import zone

// The date that it is in the lab's time zone.
pub fn today(lab_zone: zone.Zone) -> time.Date { lab_zone.to_local(Clock.now()).date }

pub fn days_left(today: time.Date, deadline: time.Date) -> Int {
  // **The count is negative exactly when the instrument is overdue.**
  claim (result < 0) == (deadline < today)
  claim result == deadline.day_number() - today.day_number()

  time.days_between(today, deadline)
}

// **Ranking by deadline is ranking by days left,** on any day, so an overdue instrument ranks ahead
// of every one that isn't.
pub proof fn earlier_deadline_has_fewer_days(today: time.Date, one: time.Date, other: time.Date) {
  claim (days_left(today, one) < days_left(today, other)) == (one < other)
}
