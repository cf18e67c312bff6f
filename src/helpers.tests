import time
import ./replay { Replay }
import ./requests
import ./roster { DoctorId, Roster }
import ./roster_file

const days = ["mon", "tue", "wed", "thu", "fri", "sat", "sun"]

// The text of a roster, from entries such as "ann sat1-day sun2-night". A shift's name gives its
// day and week, and whether it's from 08:00 to 20:00 or from 20:00 to 08:00. Doctors are F2s, apart
// from fay and gus, who are F1s.
pub fn ward_text(entries: [Str]) -> Text {
  var text = ""
  for entry in entries {
    words = entry.words().list()
    doctor = words[0]
    grade = if doctor is "fay" | "gus" { "F1" } else { "F2" }
    text.add("doctor {doctor} {grade}\n")
    for name in words[1..] { text.add("shift {name} {grade} {times_of(name)} {doctor}\n") }
  }

  text
}

pub fn ward(entries: [Str]) -> Roster { roster_file.parse(ward_text(entries)) }

// Puts these lines of requests to both rosters.
pub fn replayed(published: Roster, script: [Str]) -> Replay {
  replay.run(published, requests.parse(published, script.join("\n")))
}

fn times_of(name: Str) -> Text {
  day = days.find(name[..3]) else panic("a shift's name begins with its day")
  week = name[3..4].to_int() else panic("its week comes next")
  date = january(4 + 7 * (week - 1) + day)
  if name.contains("night") {
    "{date}T20:00 {january(5 + 7 * (week - 1) + day)}T08:00"
  } else {
    "{date}T08:00 {date}T20:00"
  }
}

// Counts on past the end of the month.
fn january(day: Int) -> time.Date {
  time.Date { year: 2027, month: 1, day: 1 }.plus_days(day - 1) else panic("that's a date")
}

// Lists who has each shift, in the roster's order, as in "ann bob ann".
pub fn names_of(published: Roster, holders: [DoctorId]) -> Text {
  holders.map(doctor => published.doctors[doctor].name).join(" ")
}
