// The rest rules as README.md and NOTES.md give them, for shifts of any length. This shares no code
// with the checker or with rest_rules.stet, which are compared with it here.
import random
import time
import ./rest_rules
import ./roster { Doctor, DoctorId, Roster, Shift, ShiftId, Time }

// A rule, and the shifts that break it together.
pub data Broken { rule: Text, shifts: List<Int> }

pub fn broken_rules(published: Roster, shifts: [Int]) -> List<Broken> {
  spans = shifts.map(shift => Span.of(published, shift))
  short_rests(spans) + long_weeks(spans) + weekends_running(spans)
}

pub fn is_rested(published: Roster, shifts: [Int]) -> Bool {
  broken_rules(published, shifts).is_empty()
}

// The most that's worked in any 168 hours that this shift has time in, on whichever hour they
// begin. Time that's spent on two shifts at once is only worked once.
pub fn busiest_week(published: Roster, shifts: [Int], around: Int) -> Int {
  var spans = shifts.map(shift => Span.of(published, shift)).sorted_by(span => span.from)
  for at in 1..spans.size {
    spans[at].from = max(spans[at].from, spans[at - 1].to)
    spans[at].to = max(spans[at].to, spans[at].from)
  }

  middle = Span.of(published, around)
  var most = 0
  for begins in (middle.from - week).floor_div(hour) * hour + hour..middle.to by hour {
    most = max(most, spans.sum(span => span.minutes_in_week(begins)))
  }

  most
}

// Times are in minutes since the start of Monday, 4 January 2027.
const first_monday = Moment.from_seconds(1_799_020_800)
pub const hour = 60
pub const day = 24 * hour
pub const week = 7 * day

data Span { shift: Int, from: Int, to: Int, weekends: List<Int> }

fn Span.of(published: Roster, shift: Int) -> Span {
  (starts, ends) = (published.shifts[shift].starts, published.shifts[shift].ends)
  (from, to) = (minutes(starts), minutes(ends))
  var weekends = List<Int>()
  for number in (from + starts.offset).floor_div(week)..=(to + ends.offset).floor_div(week) {
    if to + ends.offset > number * week + 5 * day { weekends.push(number) }
  }

  Span { shift, from, to, weekends }
}

fn minutes(at: Time) -> Int { (at.moment - first_monday).seconds() / 60 }

fn Span.minutes_in_week(self, begins: Int) -> Int {
  max(min(@to, begins + week) - max(@from, begins), 0)
}

fn short_rests(spans: [Span]) -> List<Broken> {
  var found = List<Broken>()
  for index, one in spans {
    for other in spans[..index] {
      if one.from < other.to + 11 * hour and other.from < one.to + 11 * hour {
        found.push(Broken { rule: "11 hours between shifts", shifts: [one.shift, other.shift] })
      }
    }
  }

  found
}

fn long_weeks(spans: [Span]) -> List<Broken> {
  beginning = spans.filter_map(first => {
    too_long(spans.filter(span => first.from <= span.from), first.from)
  })

  beginning + spans.filter_map(last => too_long(spans, last.to - week))
}

fn too_long(spans: [Span], begins: Int) -> Broken? {
  if spans.sum(span => span.minutes_in_week(begins)) <= 72 * hour { return none }
  inside = spans.filter(span => span.minutes_in_week(begins) > 0)
  Broken { rule: "at most 72 hours in 168", shifts: inside.map(span => span.shift) }
}

fn weekends_running(spans: [Span]) -> List<Broken> {
  var found = List<Broken>()
  for first in Set.of(spans.flat_map(span => span.weekends)) {
    for one in shifts_in(spans, first) {
      for two in shifts_in(spans, first + 1) {
        for three in shifts_in(spans, first + 2) {
          found.push(Broken { rule: "at most two weekends running", shifts: [one, two, three] })
        }
      }
    }
  }

  found
}

fn shifts_in(spans: [Span], weekend: Int) -> List<Int> {
  spans.filter_map(span => if span.weekends.has(weekend) { some(span.shift) } else { none })
}

// Times are on the hour or a minute off it, so that they often fall just either side of a limit.
pub fn shift_near(edit rng: random.Rng, name: Str, from: Int, hours: Int) -> Shift {
  offset: time.Offset = match rng.below(6) {
    0 => 60
    1 => -300
    else => 0
  }

  starts = time_near(edit rng, from, offset)
  ends = time_near(edit rng, from + hours * hour, offset)
  Shift { name, grade: "F2", starts, ends, rostered: DoctorId(0) }
}

fn time_near(edit rng: random.Rng, local: Int, offset: time.Offset) -> Time {
  slip = if rng.below(3) == 0 { rng.below(3) - 1 } else { 0 }
  Time { moment: first_monday + 1m * (local + slip - offset), offset }
}

// One doctor's shifts. Most are about as far apart as they have to be, or are a week apart.
fn one_doctor(edit rng: random.Rng) -> Roster {
  var published = Roster.new(), from = rng.below(7 * 6) * 4 * hour
  published.add_doctor(Doctor { name: "ann", grade: "F2" })
  gaps = if rng.chance(0.5) { [11, 12, 12, 12, 16, 24] } else { [-1, 11, 120, 144, 156, 168] }
  for number in 0..rng.below(8) {
    hours = [1, 4, 8, 12, 12, 13, 24, 24, 48, 72][rng.below(10)]
    published.add_shift(shift_near(edit rng, "{number}", from, hours))
    from += (hours + gaps[rng.below(6)]) * hour
  }

  published
}

fn all_shifts(published: Roster) -> List<Int> { List.filled_by(published.shifts.size, at => at) }

// Each rule that the new roster finds broken, with each shift that has a part in that.
fn blamed_by_rules(published: Roster, shifts: [Int]) -> Set<(Text, Text)> {
  breaches = rest_rules.all_breaches(published, shifts.map(shift => ShiftId(shift)))
  Set.of(breaches.flat_map(breach => breach.shifts.map(name => (copy breach.rule, copy name))))
}

test "the new roster blames the same shifts as the model, whatever order they come in" {
  var rng = random.new(1), seen = Map<Text, Int>()
  for _ in 0..4000 {
    published = one_doctor(edit rng)
    var shifts = all_shifts(published)
    rng.shuffle(edit shifts)

    broken = broken_rules(published, shifts)
    blamed = broken.flat_map(found => found.shifts.map(shift => (copy found.rule, "{shift}")))
    expect blamed_by_rules(published, shifts) == Set.of(blamed)
    seen.increment(broken.last()?.rule else "rested")
  }

  expect seen.size == 4 and seen.all((_, count) => count > 200)
}

test "no week has over 72 hours unless the new roster objects, on whichever hour it begins" {
  var rng = random.new(2)
  for _ in 0..1000 {
    published = one_doctor(edit rng)
    shifts = all_shifts(published)
    if not blamed_by_rules(published, shifts).is_empty() { continue }

    spans = shifts.map(shift => Span.of(published, shift))
    for begins in -week..(spans.last()?.to else 0) by hour {
      expect spans.sum(span => span.minutes_in_week(begins)) <= 72 * hour
    }
  }
}

// The ledger takes this for granted, as it only asks about the doctors who gain a shift.
test "losing a shift never puts another in breach" {
  var rng = random.new(3)
  for _ in 0..1000 {
    published = one_doctor(edit rng)
    shifts = all_shifts(published)
    blamed = blamed_by_rules(published, shifts)
    for lost in shifts {
      expect blamed.has_all(blamed_by_rules(published, shifts.filter(shift => shift != lost)))
    }
  }
}

test "the shifts that are found in breach with one are those that share a breach in the model" {
  var rng = random.new(4)
  for _ in 0..2000 {
    published = one_doctor(edit rng)
    shifts = all_shifts(published)
    for own in shifts {
      around = broken_rules(published, shifts).filter(broken => broken.shifts.has(own))
      found =
        rest_rules.all_in_breach_with(published, ShiftId(own), shifts.map(shift => ShiftId(shift)))
      for other in shifts.filter(shift => shift != own) {
        expect found.has("{other}") == around.any(broken => broken.shifts.has(other))
      }
    }
  }
}
