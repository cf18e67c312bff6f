import ./helpers { replayed, ward }
import ./roster { DoctorId }

fn small_ward() -> Roster {
  ward(["ann sat1-night", "bob", "cat sun1-day", "dan sat2-day", "eve sat3-day", "fay"])
}

test "the rosters part when a cancellation has consequences, and can meet again" {
  script = ["favor T1 ann sat1-night bob", "favor T2 cat sun1-day ann", "cancel T1"]
  parted = replayed(small_ward(), script)
  sunday = Difference { shift: ShiftId(1), first: DoctorId(0), second: DoctorId(2) }
  expect parted.steps.map(step => step.drift.new_differences) == [[], [], [sunday]]
  expect parted.differences == [sunday] and not parted.ends_alike()
  expect parted.older.breaches.map(found => found.doctor) == [DoctorId(0)]

  met = replayed(small_ward(), script + ["cancel T2"])
  last = met.steps[3]
  expect last.old_answer is :accepted and last.outcome is :refused(:not_in_force(_))
  expect last.drift.agreed_again == [ShiftId(1)]
    and met.ends_alike()
    and met.older.breaches.is_empty()
}

test "rosters with the same shifts still differ if their favors do" {
  ended = replayed(small_ward(), [
    "favor T1 ann sat1-night bob",
    "favor T2 bob sat1-night dan",
    "cancel T1",
  ])
  expect ended.differences.is_empty() and not ended.ends_alike()
  expect ended.tell.map(notice => notice.doctor) == [DoctorId(1), DoctorId(3)]
}

test "the old roster isn't asked about a confirmation or the time" {
  ended =
    replayed(small_ward(), ["favor T1 ann sat1-night bob", "confirm T1", "now 2027-01-08T09:00"])
  expect ended.steps.map(step => step.old_answer) == [:accepted, :not_asked, :not_asked]
}

type Who = ann | bob | cat | dan | eve | fay

table When | shift: Str {
  saturday | "sat1-night"
  sunday   | "sun1-day"
  second   | "sat2-day"
  third    | "sat3-day"
}

test "until something is canceled, both rosters give the same answers for the same reasons" (
  deals: List<(Who, When, Who, When?)>,
) {
  var script = List<Text>()
  for number, (giver, given, taker, in_return) in deals {
    terms = "T{number} {giver.name} {given.shift} {taker.name}"
    script.push(
      if in_return is some(other) { "swap {terms} {other.shift}" } else { "favor {terms}" }
    )
  }

  ended = replayed(small_ward(), script.map(line => line[..]))
  expect ended.ends_alike()
  for step in ended.steps {
    answer: OldAnswer = if step.outcome is :refused(why) {
      :refused(why.reason(ended.book.record.roster))
    } else {
      :accepted
    }

    expect step.old_answer == answer and step.drift.new_differences.is_empty()
  }
}
