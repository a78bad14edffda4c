import ./samples { at }

fn stamp_of(text: Str) -> TimeOfDay { TimeOfDay.parse(text) else panic("a time") }

test "a drill can run past midnight" {
  expect nearest_moment(stamp_of("23:59"), Zone.new_utc(), at(10h + 1m)) == at(10h - 1m)
}

test "a time in the hour that the clocks repeat is the nearer of the two" {
  paris = zone.parse_posix("CET-1CEST,M3.5.0,M10.5.0/3") else panic("a zone")
  taken = time.parse(each("2027-10-31T00:30:00Z", "2027-10-31T01:30:00Z")) else panic("a time")
  expect nearest_moment(stamp_of("02:30"), paris, taken + 2m) == taken
}
