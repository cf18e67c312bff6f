// Draws small, crowded wards, and histories of requests to play in them.
import random
import ./helpers { ward }
import ./ledger_driver { Step }
import ./ledger_model { first_holders, worked_by }
import ./rest_model { day, hour, is_rested, shift_near, week }
import ./roster { Doctor, DoctorId, Roster, Shift }

pub fn crowded_ward() -> Roster {
  ward([
    "ann sat1-day sun1-night sat2-night",
    "bob sat1-night sun2-day sat4-day",
    "cat sun1-day sat3-day sun3-day",
    "dan sat2-day sat3-night",
    "eve",
    "fay sat4-night",
    "gus sun4-day",
  ])
}

pub fn busy_week() -> Roster {
  ward([
    "ann mon1-day-a tue1-day-a wed1-day-a thu1-day-a fri1-day-a sat1-day-a",
    "bob tue1-day-b wed1-day-b thu1-day-b sat1-day-b sun1-day-b",
    "cat mon1-day-c tue1-day-c fri1-day-c sat1-day-c sun1-day-c",
    "dan mon1-day-d wed1-day-d thu1-day-d fri1-day-d sun1-day-d",
  ])
}

// Shifts of 1 to 48 hours, over either nine days or four weekends. The first `overworked` doctors
// are rostered with no regard for rest, until they lack it.
pub fn mixed_ward(edit rng: random.Rng, overworked: Int) -> Roster {
  var published = Roster.new()
  for name in ["ann", "bob", "cat", "dan"] { published.add_doctor(Doctor { name, grade: "F2" }) }

  is_weekends = rng.chance(0.5)
  for number in 0..24 {
    date = if is_weekends {
      rng.below(4) * week + rng.between(4, 6) * day
    } else {
      rng.below(9) * day
    }

    hours = [1, 4, 9, 12, 13, 24, 25, 48][rng.below(8)]
    shift = shift_near(edit rng, "s{number}", date + rng.below(6) * 4 * hour, hours)

    doctor = rng.below(4)
    var larger = copy published
    larger.add_shift(Shift { ..shift, rostered: DoctorId(doctor) })
    judged = if doctor < overworked { published } else { larger }
    if is_rested(judged, worked_by(doctor, first_holders(judged))) { published = larger }
  }

  published
}

// Each doctor works a long day for up to a week, and has a few shorter shifts on either side of
// that.
pub fn hard_weeks(edit rng: random.Rng) -> Roster {
  var published = Roster.new()
  for doctor, name in ["ann", "bob", "cat", "dan"] {
    published.add_doctor(Doctor { name, grade: "F2" })
    (first, days) = (rng.below(5), if doctor < 2 { rng.between(5, 7) } else { rng.below(3) })
    for date in 0..12 {
      is_long = first <= date < first + days
      if not is_long and rng.chance(0.7) { continue }

      (starts, hours) = if is_long { (8, 13) } else { (rng.between(8, 12), rng.between(1, 8)) }
      shift = shift_near(edit rng, "{name}{date}", date * day + starts * hour, hours)
      published.add_shift(Shift { ..shift, rostered: DoctorId(doctor) })
    }
  }

  published
}

// Goes through the kinds of ward as the rounds go by.
pub fn ward_for_round(edit rng: random.Rng, round: Int) -> Roster {
  match round % 6 {
    0 | 1 => crowded_ward()
    2 => busy_week()
    else => mixed_ward(edit rng, round % 3)
  }
}

// Generated lists are short, and it takes many trades to build up a tangle.
pub fn long_history(edit rng: random.Rng) -> List<Step> {
  List.filled_by(80, _ => {
    (a, b) = (u8(rng.below(256)), u8(rng.below(256)))
    match rng.below(10) {
      0 => Step.cancel(a)
      1..=4 => Step.swap(a, b)
      else => Step.favor(a, b)
    }
  })
}

// A long history to build up a tangle, and then another while the shifts begin.
pub fn timed_history(edit rng: random.Rng) -> List<Step> {
  var later = long_history(edit rng)
  for _ in 0..10 {
    later.insert(rng.below(later.size), :cancel(u8(rng.below(256))))
  }

  for _ in 0..rng.between(2, 16) {
    later.insert(rng.below(1 + rng.below(later.size)), :wait(rng.chance(0.2)))
  }

  long_history(edit rng) + later
}

pub fn with_confirmations(edit rng: random.Rng, take steps: List<Step>) -> List<Step> {
  for _ in 0..rng.between(1, 12) {
    steps.insert(rng.below(steps.size), :confirm(u8(rng.below(256))))
  }

  steps
}
