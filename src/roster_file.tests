import ./lines { BadLine }

fn problem_in(last_line: Str) -> Text {
  text = "doctor ann F2\nshift sat F2 2027-01-09T08:00 2027-01-09T20:00 ann\n{last_line}"
  _ = parse(text) catch BadLine { number: 3, problem } { return problem }
  "none"
}

test "a roster is read, without its comments and blank lines" {
  published = parse(
    "\u{feff}# January\r\ndoctor ann F2\r\n\n doctor\tzoë F1  # new\n"
      + "shift sat F1 2027-01-09T08:00 2027-01-09T20:00 zoë"
  )

  expect published.doctors.map(doctor => "{doctor.name} {doctor.grade}") == ["ann F2", "zoë F1"]
  [shift] = published.shifts else panic("there's one shift")
  expect shift.rostered == DoctorId(1) and shift.ends.moment - shift.starts.moment == 12h
}

test "a night on which the clocks go forward is an hour shorter" {
  published = parse("doctor ann F2\nshift night F2 2027-03-27T20:00 2027-03-28T08:00+01:00 ann")
  shift = published.shifts[0]
  expect shift.ends.moment - shift.starts.moment == 11h and shift.ends.offset == 60
}

test "each mistake is reported with its line" {
  sunday = "2027-01-10T08:00 2027-01-10T20:00"
  expect problem_in("shift sun F2 {sunday} ann") == "none"
  expect problem_in("doctor ann F1") == "there's already a doctor named ann"
  expect problem_in("shift sat F2 {sunday} ann") == "there's already a shift named sat"
  expect problem_in("shift sun F2 {sunday} bob") == "there's no doctor named bob"
  expect problem_in("shift sun F1 {sunday} ann") == "sun needs grade F1, which ann isn't"
  expect problem_in("shift sun F2 {sunday}").starts_with("expected `doctor")
  expect problem_in("shift sun F2 {sunday} ann ann").starts_with("expected `doctor")
  expect problem_in("doctor b\x1b[2Job F2") == "there's a control character in this line"
  expect problem_in("shift sun F2 2027-01-10T08:00 2027-01-10T08:00 ann")
    == "sun must end after it starts"
}

test "a time that's malformed or doesn't exist is refused" {
  word = each(
    "8am",
    "2027-01-09",
    "2027-02-30T08:00",
    "2027-01-09T25:00",
    "2027-01-09T08:00:30",
    "2027-01-09T08:00.5Z",
    "2027-01-09T08:0é",
    "0000-01-09T08:00",
  )

  expect parse_time(word) is none
}
