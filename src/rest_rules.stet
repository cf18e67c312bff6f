// Finds breaches of the rest rules. "The checker" always means the older roster's, in Python. The
// new roster goes by `all_breaches` and `all_in_breach_with`, which add `long_weeks` to its
// answers.
import glue
import time
import ./roster { DoctorId, Roster, Shift, ShiftId, Time }

// These must match WEEK, MAX_HOURS and the rule's words in legacy/duty_roster/rest.py.
const week_length = 168h
const max_time_in_week = 72h
const long_week_rule = "at most 72 hours in 168"

// No rule of the checker's may link shifts that are this far apart. Three weekends span 16 days, or
// 18 across time zones.
const longest_reach = 24h * 21

// A shift as Python takes it, with its times in RFC 3339.
pub data Duty { name: Text, starts: Text, ends: Text }

// A rule that's broken, and the names of the shifts that break it together.
pub data Breach { rule: Text, shifts: List<Text> }

// rest_rules.py answers this.
pub port Checker {
  breaches(duties: [Duty]) readonly -> List<Breach> fails glue.LibraryError

  // The names of the others that `breaches` would put in a breach with this duty.
  in_breach_with(duty: Duty, others: [Duty]) readonly -> List<Text> fails glue.LibraryError
}

pub fn Duty.of(shift: Shift) -> Duty {
  Duty { name: shift.name, starts: timestamp(shift.starts), ends: timestamp(shift.ends) }
}

fn timestamp(at: Time) -> Text { time.Timestamp.of(at.moment).format_with_offset(at.offset) }

fn ask_checker(published: Roster, shifts: [ShiftId]) -> List<Breach> {
  // The answer is the checker's own, about just these shifts.
  claim if succeeds {
    any Checker.breaches(duties) returned found {
      found == result and duties == shifts.map(shift => Duty.of(published.shifts[shift]))
    }
  }

  Checker.breaches(shifts.map(shift => Duty.of(published.shifts[shift])))
}

// The time that a shift has in the 168 hours up to `end`.
fn time_in_week(shift: Shift, end: Moment) -> Duration {
  max(min(shift.ends.moment, end) - max(shift.starts.moment, end - week_length), 0s)
}

// The checker counts the weeks that begin as a shift does. That shows whether a doctor works too
// much, but it takes those that end as one does to find every shift that has a part in it.
fn long_weeks(published: Roster, shifts: [ShiftId]) -> List<Breach> {
  var breaches = List<Breach>()
  for end in Set.of(shifts.map(shift => published.shifts[shift].ends.moment)) {
    week = shifts.filter(shift => time_in_week(published.shifts[shift], end) > 0s)
    if week.sum(shift => time_in_week(published.shifts[shift], end)) > max_time_in_week {
      names = week.map(shift => published.shifts[shift].name)
      breaches.push(Breach { rule: long_week_rule, shifts: names })
    }
  }

  breaches
}

// The rules that would be broken if one doctor worked all of these shifts.
pub fn all_breaches(published: Roster, shifts: [ShiftId]) -> List<Breach> {
  // The checker's own answer is kept whole, and comes first.
  claim if succeeds {
    any ask_checker(asked_of, asked) returned found {
      identical(asked_of, published)
        and asked == shifts
        and result == found + long_weeks(published, shifts)
    }
  }

  ask_checker(published, shifts) + long_weeks(published, shifts)
}

// The same, without the breaches that are wholly of begun shifts, since nothing can mend those.
pub fn mendable_breaches(published: Roster, now: Moment?, shifts: [ShiftId]) -> List<Breach> {
  claim if succeeds {
    any all_breaches(asked_of, asked) returned found {
      identical(asked_of, published)
        and asked == shifts
        and every breach in result {
          found.has(breach) and can_mend(published, now, shifts, breach)
        }
        and every breach in found {
          result.has(breach) or not can_mend(published, now, shifts, breach)
        }
    }
  }

  ahead = names_not_begun(published, now, shifts)
  var breaches = all_breaches(published, shifts)
  prove every breach in breaches {
    breach.shifts.any(name => ahead.has(name)) == can_mend(published, now, shifts, breach)
  }

  breaches.retain(breach => breach.shifts.any(name => ahead.has(name)))
  breaches
}

fn names_not_begun(published: Roster, now: Moment?, shifts: [ShiftId]) -> Set<Text> {
  claim every name: Text {
    result.has(name) == any shift in shifts {
      published.shifts.get(Int(shift)) is some(found)
        and found.name == name
        and not roster.is_begun(published, now, Int(shift))
    }
  }

  var names = Set<Text>()
  for shift in shifts {
    if not published.shifts[shift].has_begun(now) { names.add(published.shifts[shift].name) }
  }

  names
}

// The names of the shifts that would be in a breach with this one, if one doctor worked them all.
// Unlike `all_breaches`, it doesn't list those breaches, of which there may be many thousands.
pub fn all_in_breach_with(published: Roster, shift: ShiftId, others: [ShiftId]) -> Set<Text> {
  // Each was named by the checker, or shares a long week with it.
  claim if succeeds {
    every name in result {
      was_named = any Checker.in_breach_with(duty, _) returned found {
        duty == Duty.of(published.shifts[shift]) and found.has(name)
      }

      was_named or any long_weeks returned weeks {
        any week in weeks {
          week.involves(published.shifts[shift]) and week.shifts.has(name)
        }
      }
    }
  }

  own = published.shifts[shift]
  near = others.filter(other => {
    other != shift
      and published.shifts[other].starts.moment - own.ends.moment < longest_reach
      and own.starts.moment - published.shifts[other].ends.moment < longest_reach
  })

  duties = near.map(other => Duty.of(published.shifts[other]))
  var names = Set.of(Checker.in_breach_with(Duty.of(own), duties))
  for week in long_weeks(published, near + [shift]) {
    if week.involves(own) { names.extend(week.shifts) }
  }

  names
}

// The breach includes one of these shifts that hasn't begun.
pub spec fn can_mend(published: Roster, now: Moment?, shifts: [ShiftId], breach: Breach) -> Bool {
  any shift in shifts {
    includes(published, breach, Int(shift)) and not roster.is_begun(published, now, Int(shift))
  }
}

// `all_breaches` was asked about exactly the shifts that this doctor holds, and found none that
// can still be mended.
pub spec fn was_found_rested(
  published: Roster,
  now: Moment?,
  holders: [DoctorId],
  doctor: DoctorId,
) -> Bool {
  any all_breaches(asked_of, shifts) returned breaches {
    identical(asked_of, published)
      and roster.are_shifts_of(doctor, holders, shifts)
      and every breach in breaches { not can_mend(published, now, shifts, breach) }
  }
}

// The same was asked, and there was such a breach.
pub spec fn was_found_short(
  published: Roster,
  now: Moment?,
  holders: [DoctorId],
  doctor: DoctorId,
) -> Bool {
  any all_breaches(asked_of, shifts) returned breaches {
    identical(asked_of, published)
      and roster.are_shifts_of(doctor, holders, shifts)
      and any breach in breaches { can_mend(published, now, shifts, breach) }
  }
}

pub spec fn was_found_unrested(published: Roster, now: Moment?, holders: [DoctorId]) -> Bool {
  any doctor: DoctorId { was_found_short(published, now, holders, doctor) }
}

// The same was asked for this shift's doctor, and no breach that was found includes this shift.
pub spec fn was_found_workable(published: Roster, holders: [DoctorId], shift: Int) -> Bool {
  0 <= shift < holders.size and any all_breaches(asked_of, shifts) returned breaches {
    identical(asked_of, published)
      and roster.are_shifts_of(holders[shift], holders, shifts)
      and every breach in breaches { not includes(published, breach, shift) }
  }
}

// Nobody has been given a shift that has a part in a breach.
pub spec fn keeps_rest(published: Roster, before: [DoctorId], after: [DoctorId]) -> Bool {
  before.size == after.size and every shift, holder in after {
    holder == before[shift] or was_found_workable(published, after, shift)
  }
}

// It was found that the one shift would be in a breach with the other.
pub spec fn were_found_to_share_breach(published: Roster, one: ShiftId, other: ShiftId) -> Bool {
  any all_in_breach_with(asked_of, shift, _) returned names {
    identical(asked_of, published)
      and shift == other
      and published.shifts.get(Int(one)) is some(found)
      and names.has(found.name)
  }
}

// A breach of this rule was found that includes this shift.
pub spec fn was_found_to_break(published: Roster, shift: ShiftId, rule: Str) -> Bool {
  any all_breaches(asked_of, _) returned breaches {
    identical(asked_of, published) and any breach in breaches {
      breach.rule == rule and includes(published, breach, Int(shift))
    }
  }
}

pub spec fn was_reported(rule: Str) -> Bool {
  any all_breaches returned breaches {
    any breach in breaches { breach.rule == rule }
  }
}

pub spec fn includes(published: Roster, breach: Breach, shift: Int) -> Bool {
  0 <= shift < published.shifts.size and breach.shifts.has(published.shifts[shift].name)
}

pub fn Breach.involves(self, shift: Shift) -> Bool { @shifts.has(shift.name) }

pub data Unrested { doctor: DoctorId, breach: Breach }

// Every breach that the checker finds in a roster, where `holders` has the doctor for each shift.
pub fn audit(published: Roster, holders: [DoctorId]) -> List<Unrested> {
  var found = List<Unrested>()
  for doctor: DoctorId, _ in published.doctors {
    for breach in ask_checker(published, roster.shifts_of(doctor, holders)) {
      found.push(Unrested { doctor, breach })
    }
  }

  found
}
