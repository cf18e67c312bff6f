// The doctors and shifts that the cases in src/cases_*.tests are made of. A shift is named for its
// day of the month, as it is in the owner's examples.
const doctors = """
  doctor ann F2
  doctor bob F2
  doctor cat F2
  doctor dan F2
  doctor desk F2
  doctor eve F2
  doctor fay F1
  """

table times_of(shift: Str) -> Str {
  "mon4"       => "2027-01-04T08:00 2027-01-04T20:00"
  "tue5"       => "2027-01-05T08:00 2027-01-05T20:00"
  "wed6"       => "2027-01-06T08:00 2027-01-06T20:00"
  "thu7"       => "2027-01-07T08:00 2027-01-07T20:00"
  "fri8"       => "2027-01-08T08:00 2027-01-08T20:00"
  "sat9"       => "2027-01-09T08:00 2027-01-09T20:00"
  "night9"     => "2027-01-09T20:00 2027-01-10T08:00"
  "sat9-night" => "2027-01-09T20:00 2027-01-10T08:00"
  "sun10"      => "2027-01-10T08:00 2027-01-10T20:00"
  "sat16"      => "2027-01-16T08:00 2027-01-16T20:00"
  "night16"    => "2027-01-16T20:00 2027-01-17T08:00"
  "sun17"      => "2027-01-17T08:00 2027-01-17T20:00"
  "late22"     => "2027-01-22T16:00 2027-01-23T00:00"
  "night22"    => "2027-01-22T20:00 2027-01-23T08:00"
  "sat23"      => "2027-01-23T08:00 2027-01-23T20:00"
  "sun24"      => "2027-01-24T08:00 2027-01-24T20:00"
  "sat30"      => "2027-01-30T08:00 2027-01-30T20:00"
  "night30"    => "2027-01-30T20:00 2027-01-31T08:00"
  "sun31"      => "2027-01-31T08:00 2027-01-31T20:00"
  "feb6"       => "2027-02-06T08:00 2027-02-06T20:00"
  "june"       => "2027-06-05T08:00 2027-06-05T20:00"
  "july"       => "2027-07-03T08:00 2027-07-03T20:00"
  else         => panic("that shift isn't in this table")
}

// The text of a roster, from F2 shifts and who's rostered for each, as in "sat9 ann, sat23 bob".
// Any other shifts are written out in `more_lines`.
pub fn roster_of(rostered: Str, more_lines: [Str] = []) -> Text {
  var text = "{doctors}\n"
  for entry in rostered.split(',') {
    [shift, doctor] = entry.words().list() else panic("an entry is a shift and its doctor")
    text.add("shift {shift} F2 {times_of(shift)} {doctor}\n")
  }

  text + more_lines.join("\n")
}

// Ann is rostered for 75 hours in six days, and there's one more shift.
pub fn long_week_and(line: Str) -> Text {
  days = ["09", "10", "11", "12", "13", "14"].map(
    day => "shift d{day} F2 2027-01-{day}T08:00 2027-01-{day}T20:30 ann\n"
  )
  "{doctors}\n{days.join("")}{line}"
}
