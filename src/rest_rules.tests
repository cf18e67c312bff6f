// These tests call the real Python.
import ./helpers { ward }
import ./roster_file

fn breaches_in(published: Roster) -> List<Text> {
  audit(published, published.holders())
    .map(found => { "{found.breach.rule}: {found.breach.shifts.join(" ")}" })
}

// Checks shifts that are given as "START END", and are named 0, 1 and so on.
fn breaches_at(times: [Str]) -> List<Text> {
  var text = "doctor ann F2\n"
  for name, span in times { text.add("shift {name} F2 {span} ann\n") }
  breaches_in(roster_file.parse(text))
}

test "11 hours of rest is enough, and a minute less isn't" {
  saturday = "2027-01-09T08:00 2027-01-09T21:00"
  expect breaches_at(["2027-01-10T08:00 2027-01-10T20:00", saturday]).is_empty()
  expect breaches_at(["2027-01-10T07:59 2027-01-10T20:00", saturday])
    == ["11 hours between shifts: 1 0"]
}

test "rest is an hour shorter when the clocks go forward" {
  expect breaches_at([
    "2027-03-27T08:00 2027-03-27T21:00",
    "2027-03-28T08:00+01:00 2027-03-28T20:00+01:00",
  ]) == ["11 hours between shifts: 0 1"]
}

test "every pair that clashes is reported, and only within one doctor's shifts" {
  expect breaches_in(ward(["ann sat1-day-a sat1-day-b sat1-night", "bob sun1-day"])) == [
    "11 hours between shifts: sat1-day-a sat1-day-b",
    "11 hours between shifts: sat1-day-a sat1-night",
    "11 hours between shifts: sat1-day-b sat1-night",
  ]
}

test "72 hours in a week is allowed, and more isn't" {
  six = "tue1-day wed1-day thu1-day fri1-day sat1-day sun1-day"
  expect breaches_in(ward(["ann {six} tue2-day"])).is_empty()
  expect breaches_in(ward(["ann {six} mon2-day"])) == ["at most 72 hours in 168: {six} mon2-day"]
}

// The shifts span a week, or a minute more. Counted from either end, it has 72 hours of work, or a
// minute more.
test "the new roster's long weeks have the checker's length, limit and words" {
  (middle_ends, count) = each(("00:00", 0), ("00:01", 1))
  published = roster_file.parse("""
    doctor ann F2
    shift first F2 2027-01-04T00:00 2027-01-05T00:00 ann
    shift middle F2 2027-01-07T00:00 2027-01-08T{middle_ends} ann
    shift last F2 2027-01-10T00:00 2027-01-11T{each("00:00", "00:01")} ann
    """)

  shifts = roster.shifts_of(DoctorId(0), published.holders())
  found = ask_checker(published, shifts)
  expect found.size == count and long_weeks(published, shifts) == found
}

test "a third weekend running is a breach, and Friday night is part of a weekend" {
  expect breaches_in(ward(["ann sat1-day sun2-day fri3-day sat4-day"])).is_empty()
  expect breaches_in(ward(["ann sat1-day sun2-day fri3-night"]))
    == ["at most two weekends running: sat1-day sun2-day fri3-night"]
}

test "a weekend begins at local midnight" {
  first = "2027-06-05T08:00+01:00 2027-06-05T20:00+01:00"
  second = "2027-06-12T08:00+01:00 2027-06-12T20:00+01:00"
  expect breaches_at([first, second, "2027-06-18T16:00+01:00 2027-06-19T00:00+01:00"]).is_empty()
  expect breaches_at([first, second, "2027-06-18T16:00+01:00 2027-06-19T00:30+01:00"]).size == 1
}

test "the ends of the calendar can be checked" {
  expect breaches_at([
    "0001-01-01T00:00+14:00 0001-01-01T12:00+14:00",
    "9999-12-31T08:00 9999-12-31T23:59",
  ]).is_empty()
}
