fn days(today: Str, deadline: Str) -> Int? {
  days_left(try time.Date.parse(today), try time.Date.parse(deadline))
}

expect days("2027-01-07", "2027-01-07") == 0
expect days("2027-01-07", "2027-01-06") == -1
expect days("2027-01-01", "2026-12-31") == -1
expect days("2027-02-28", "2027-03-01") == 1
expect days("2028-02-28", "2028-03-01") == 2
expect days("2100-02-28", "2100-03-01") == 1
expect days("2027-01-07", "9999-12-31") == 2_912_071
expect days("2027-01-07", "0001-01-01") == -739_987
