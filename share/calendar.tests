import tzdata

type Minute = Int where 0 <= it < 20 * 365 * 24 * 60

// The fixed offset would go wrong if Türkiye changed its clocks again. This would then fail, once
// Stet's copy of the time zones knew of it.
test "the workshop's day is Istanbul's, for twenty years from 2027" (minute: Minute) {
  istanbul = tzdata.load("Europe/Istanbul") else never
  at = (time.parse("2027-01-01T00:00:00Z") else never) + 1m * minute + 1h * each(0..24)
  expect workshop_day(at) == istanbul.to_local(at).date
}
