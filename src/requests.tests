import ./helpers { ward }

fn two_doctors() -> Roster { ward(["ann sat1-day", "bob sun1-day"]) }

fn problem_in(last_line: Str) -> Text {
  _ = parse(two_doctors(), "favor T1 ann sat1-day bob\n{last_line}") catch e {
    return "{e.number}: {e.problem}"
  }

  "none"
}

test "each kind of request is read" {
  text = "swap  T1 ann sat1-day bob sun1-day # agreed\n\nfavor T2 bob sat1-day ann\ncancel T1"
  [swap, favor, cancel] = parse(two_doctors(), text) else panic("there are three")
  (ann, bob, saturday, sunday) = (DoctorId(0), DoctorId(1), ShiftId(0), ShiftId(1))

  expect swap.text == "swap T1 ann sat1-day bob sun1-day"
  expect swap.action
    == :trade(Deal { name: "T1", giver: ann, shift: saturday, taker: bob, in_return: sunday })
  expect favor.action
    == :trade(Deal { name: "T2", giver: bob, shift: saturday, taker: ann, in_return: none })
  expect cancel == Request { line_number: 4, text: "cancel T1", action: :cancel("T1") }
}

test "each mistake is reported with its line" {
  expect problem_in("favor T1 bob sun1-day ann") == "2: there's already a trade named T1"
  expect problem_in("cancel T2\nfavor T2 bob sun1-day ann")
    == "2: no earlier line has a trade named T2"
  expect problem_in("favor T2 bob sun1-day cat") == "2: there's no doctor named cat"
  expect problem_in("swap T2 bob sun1-day ann sun9-day") == "2: there's no shift named sun9-day"
  expect problem_in("swap T2 bob sun1-day ann").starts_with("2: expected `swap")
  expect problem_in("cancel T1 T1").starts_with("2: expected `swap")
}

test "the time is written as in the roster" {
  published = two_doctors()
  line = each("now 2027-01-09T08:00", "now 2027-01-09T09:00+01:00")
  expect parse(published, line)[0].action == :set_clock(published.shifts[0].starts.moment)
  expect problem_in("now 2027-02-30T08:00").starts_with("2: 2027-02-30T08:00 isn't a time like")
  expect problem_in(each("now", "now 2027-01-09 08:00")).ends_with("or `now TIME`")
}

test "a moment may repeat, but the clock can't go back" {
  expect problem_in("now 2027-01-08T09:00\nnow 2027-01-08T08:00-01:00") == "none"
  expect problem_in("now 2027-01-08T07:00\nnow 2027-01-08T09:00\nnow 2027-01-08T09:59+01:00")
    == "4: 2027-01-08T09:59+01:00 is earlier than the last `now`"
}

test "a confirmation names an earlier trade" {
  expect parse(two_doctors(), "favor T1 ann sat1-day bob\nconfirm T1")[1].action == :confirm("T1")
  expect problem_in("confirm T2\nfavor T2 bob sun1-day ann")
    == "2: no earlier line has a trade named T2"
  expect problem_in(each("confirm", "confirm T1 T1")).contains("`confirm TRADE`")
}
