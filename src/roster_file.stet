// Reads a roster, whose lines look like these:
//
//   doctor ann F2
//   shift sat-day F2 2027-01-09T08:00 2027-01-09T20:00 ann
import time
import ./lines { BadEntry }
import ./roster { Doctor, DoctorId, Roster, Shift, ShiftId, Time }

pub fn parse(text: Str) -> Roster {
  var published = Roster.new()
  lines.each_entry(text, (_, words) => add_entry(edit published, words))
  published
}

fn add_entry(edit published: Roster, words: [Str]) {
  match words {
    ["doctor", name, grade] => {
      if published.doctor_named(name) is not none {
        fail BadEntry { problem: "there's already a doctor named {name}" }
      }

      published.add_doctor(Doctor { name, grade })
    }
    ["shift", name, grade, start, end, doctor] => {
      if published.shift_named(name) is not none {
        fail BadEntry { problem: "there's already a shift named {name}" }
      }

      starts = read_time(start)
      ends = read_time(end)
      if ends.moment <= starts.moment {
        fail BadEntry { problem: "{name} must end after it starts" }
      }

      rostered = read_doctor(published, doctor)
      published.add_shift(Shift { name, grade, starts, ends, rostered }) catch _ {
        fail BadEntry { problem: "{name} needs grade {grade}, which {doctor} isn't" }
      }
    }
    else => fail BadEntry {
      problem: "expected `doctor NAME GRADE` or `shift NAME GRADE START END DOCTOR`",
    }
  }
}

pub fn read_doctor(published: Roster, name: Str) -> DoctorId {
  published.doctor_named(name) else fail BadEntry { problem: "there's no doctor named {name}" }
}

pub fn read_shift(published: Roster, name: Str) -> ShiftId {
  published.shift_named(name) else fail BadEntry { problem: "there's no shift named {name}" }
}

pub fn read_time(word: Str) -> Time {
  parse_time(word) else fail BadEntry {
    problem: "{word} isn't a time like 2027-01-09T08:00 or 2027-06-05T08:00+01:00",
  }
}

fn parse_time(word: Str) -> Time? {
  local = word.first_bytes("2027-01-09T08:00".size)
  zone = if local == word { "Z" } else { word.trim_prefix(local) }

  // Python's calendar has no year 0.
  if local.starts_with("0000") or zone.starts_with(".") { return none }

  (timestamp, offset) = time.Timestamp.parse_zoned("{local}:00{zone}") catch _ { return none }
  Time { moment: timestamp.moment(), offset }
}
