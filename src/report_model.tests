// Reads the report on generated histories as the doctors would, and checks where that leaves them.
// The proofs stop before the wording, and don't reach into the old roster, so this covers both.
import random
import time
import ./helpers { ward }
import ./position { Favors, Position }
import ./replay { Replay }
import ./report
import ./requests { Deal }
import ./roster { DoctorId, Roster }
import ./roster_file { read_doctor, read_shift }

// Most requests name whoever was last offered the shift, so that enough of them are accepted. With
// a clock, it moves on to the start of the next shift now and then.
fn history(edit rng: random.Rng, published: Roster, has_clock: Bool = false) -> Text {
  var holders = published.holders(), text = "", trades = 0
  var starts = published.shifts.map(shift => shift.starts.moment).sorted().reversed()
  for _ in 0..rng.below(40) {
    if has_clock and rng.chance(0.1) and starts.pop() is some(start) {
      text.add("now {time.format(start).first_bytes("2027-01-09T08:00".size)}\n")
    }

    (given, back) = (rng.below(holders.size), rng.below(holders.size))
    giver = holders[given]
    terms = "T{trades} {published.doctors[giver].name} {published.shifts[given].name}"
    if trades > 0 and rng.chance(0.25) {
      text.add("cancel T{rng.below(trades)}\n")
      continue
    }

    if rng.chance(0.5) {
      holders.swap(given, back)
      text.add(
        "swap {terms} {published.doctors[holders[given]].name} {published.shifts[back].name}\n"
      )
    } else {
      holders[given] = DoctorId(rng.below(published.doctors.size))
      text.add("favor {terms} {published.doctors[holders[given]].name}\n")
    }

    trades += 1
  }

  text
}

fn make(edit now: Position, deal: Deal) {
  now.holders[Int(deal.shift)] = deal.taker
  if deal.in_return is some(shift) {
    now.holders[Int(shift)] = deal.giver
  } else {
    now.favors.add(deal.giver, deal.taker, 1)
  }
}

// Where the requests that the old roster accepted lead, if a cancellation simply swaps back.
fn swapped_back(published: Roster, ended: Replay) -> Position {
  var now = Position { holders: published.holders(), favors: Favors.new() }
  var deals = Map<Text, Deal>()
  for step in ended.steps.filter(step => step.old_answer is :accepted) {
    match step.request.action {
      :trade(deal) => {
        deals[deal.name] = deal
        make(edit now, deal)
      }
      :cancel(name) => {
        deal = deals.swap_remove(name) else panic("only a deal that's in force can be canceled")
        make(edit now, Deal { ..deal, giver: deal.taker, taker: deal.giver })
      }
      :confirm(_) | :set_clock(_) => {}
    }
  }

  now
}

// Each doctor, with each thing that this part of the report says to tell them.
fn told(published: Roster, text: Str) -> List<(DoctorId, Text)> {
  var news = List<(DoctorId, Text)>()
  for line in text.lines() {
    notice = line.strip_prefix("  tell ") else continue
    (name, some(message)) = notice.cut_text(": ") else panic("a notice has a message")
    for item in message.split_text("; ") { news.push((read_doctor(published, name), item)) }
  }

  news
}

// Does as the notices say. Both doctors in each change have to be told the same thing.
fn follow(published: Roster, before: Position, text: Str) -> Position {
  var now = copy before
  var gained = List<Int>()
  var lost = List<Int>()
  var kept = List<Int>()
  var owed = Map<(DoctorId, DoctorId), Int>()
  for (doctor, item) in told(published, text) {
    match item.words().list() {
      ["now", "works", name] => {
        shift = Int(read_shift(published, name))
        now.holders[shift] = doctor
        gained.push(shift)
      }
      ["no", "longer", "works", name] => {
        shift = Int(read_shift(published, name))
        expect before.holders[shift] == doctor
        lost.push(shift)
      }
      ["owes", other, count, _] => owed[(doctor, read_doctor(published, other))] = number(count)
      ["is", "owed", count, _, "by", other] =>
        owed[(doctor, read_doctor(published, other))] = -number(count)
      ["is", "even", "with", other] => owed[(doctor, read_doctor(published, other))] = 0
      [_, "is", "off", "except", "for", name] => kept.push(Int(read_shift(published, name)))
      else => expect item.ends_with(" is off")
    }
  }

  expect gained.sorted() == lost.sorted()
  expect kept.all(shift => not gained.has(shift) and kept.count(each => each == shift) % 2 == 0)
  for (doctor, other), count in owed {
    expect owed.get((other, doctor)) == -count
    now.favors.add(doctor, other, count - now.favors.owed(doctor, other))
  }

  now
}

fn number(word: Str) -> Int { word.to_int() else panic("that's a count of favors") }

fn check_report(published: Roster, ended: Replay) {
  text = report.full(ended)
  sections = text.split_text("\n\n").list()
  var newer = Position { holders: published.holders(), favors: Favors.new() }
  for index, step in ended.steps {
    section = sections[index]
    is_accepted = section.contains("both: accepted") or section.contains("new: accepted")
    if is_accepted and step.request.action is :trade(deal) { make(edit newer, deal) }
    newer = follow(published, newer, section)
  }

  expect newer == ended.book.position()

  older = swapped_back(published, ended)
  summary = report.summary(ended)
  expect summary.starts_with("The rosters end alike.") == (older == newer)
  expect follow(published, older, summary) == newer

  var differing = List<Text>()
  for at, shift in published.shifts {
    (was, now) = (published.doctors[older.holders[at]], published.doctors[newer.holders[at]])
    if was != now {
      differing.push("  {shift.name}: old has {was.name}, new has {now.name}")
    }
  }

  expect summary.lines().filter(line => line.contains("old has")).join("\n") == differing.join("\n")
}

test "doctors who do as the report says end up on the new roster, from the start or from the old" {
  set_time_limit(120s)
  published = ward(["ann sat1-night sat2-day", "bob sun1-day", "cat sat3-day sun2-day", "dan"])
  var rng = random.new(1), alike = 0
  for _ in 0..400 {
    ended = replay.run(published, requests.parse(published, history(edit rng, published)))
    check_report(published, ended)
    if ended.ends_alike() { alike += 1 }
  }

  expect 100 < alike < 300
}

test "doctors who do as the report says end up on the new roster as the shifts begin" {
  set_time_limit(120s)
  published = ward(["ann sat1-night sat2-day", "bob sun1-day", "cat sat3-day sun2-day", "dan"])
  var rng = random.new(2), halved = 0
  for _ in 0..1000 {
    asked = requests.parse(published, history(edit rng, published, has_clock: true))
    ended = replay.run(published, asked)
    check_report(published, ended)
    if report.full(ended).contains("is off except for") { halved += 1 }
  }

  expect halved > 20
}

// Now and then, this confirms one of the trades that have been asked for so far.
fn with_confirmations(edit rng: random.Rng, asked: Str) -> Text {
  var text = "", trades = 0
  for line in asked.lines() {
    text.add("{line}\n")
    if line.starts_with("swap") or line.starts_with("favor") { trades += 1 }
    if trades > 0 and rng.chance(0.2) { text.add("confirm T{rng.below(trades)}\n") }
  }

  text
}

// What the report says under each request, leaving out the confirmations.
fn answers(ended: Replay) -> List<Text> {
  report.full(ended)
    .split_text("\n\n")
    .filter(section => not section.contains(": confirm "))
    .map(section => "{section.cut('\n').1 else ""}")
}

test "confirmations change no answer until one stops a cancellation, and are never called off" {
  set_time_limit(120s)
  published = ward(["ann sat1-night sat2-day", "bob sun1-day", "cat sat3-day sun2-day", "dan"])
  var rng = random.new(3), stopped = 0
  for round in 0..600 {
    plain = history(edit rng, published, has_clock: round % 2 == 0)
    ended = replay.run(published, requests.parse(published, with_confirmations(edit rng, plain)))
    check_report(published, ended)

    text = report.full(ended)
    for step in ended.steps {
      if step.request.action is :confirm(name) and step.outcome is :confirmed {
        expect not text.contains(" {name} is off")
      }
    }

    expected = answers(replay.run(published, requests.parse(published, plain)))
    for index, answer in answers(ended) {
      if answer.contains("is confirmed") {
        stopped += 1
        break
      }

      expect answer == expected[index]
    }
  }

  expect 50 < stopped < 300
}
