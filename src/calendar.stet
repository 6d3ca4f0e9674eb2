// Counts the days until a recall deadline.
import time
import zone

// The date that it is in the lab's time zone.
pub fn today(lab_zone: zone.Zone) -> time.Date { lab_zone.to_local(Clock.now()).date }

pub fn days_left(today: time.Date, deadline: time.Date) -> Int {
  time.days_between(today, deadline)
}
