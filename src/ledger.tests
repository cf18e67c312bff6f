// These tests use the real checker, in Python.
import glue
import ./helpers { names_of, ward }
import ./requests
import ./rest_rules { Breach, Checker }
import ./roster_file { read_shift }

const ann = DoctorId(0)
const bob = DoctorId(1)
const cat = DoctorId(2)

fn Ledger.deal(edit self, line: Str) {
  :trade(deal) = requests.parse(@record.roster, line)[0].action else panic("that's a trade")
  _ = @trade(deal)
}

// Sets the clock to the moment that this shift starts.
fn Ledger.begin(edit self, name: Str) {
  @set_clock(@record.roster.shifts[read_shift(@record.roster, name)].starts.moment)
}

fn Ledger.refusal(edit self, line: Str) -> Text {
  @deal(line) catch Refusal(refusal) { return refusal.reason(@record.roster) }
  "accepted"
}

fn traded(entries: [Str], script: [Str]) -> Ledger {
  var ledger = Ledger.new(ward(entries))
  for line in script { ledger.deal(line) }
  ledger
}

fn Ledger.who_works(self) -> Text { names_of(@record.roster, @position().holders) }

// Cancels a trade, and describes each that fell.
fn Ledger.unwound(edit self, name: Str) -> List<Text> {
  trades = copy @record.trades
  undone = @cancel(name)
  undone.map(id => match @fates[id] {
    :standing => panic("it was undone")
    :undone(:canceled, _) => "{trades[id].name}"
    :undone(:lost_shift(on, shift), _) =>
      "{trades[id].name} on {trades[on].name} for {@record.roster.shifts[shift].name}"
    :undone(:lost_rest(reliance, _), _) =>
      "{trades[id].name} on {trades[reliance.on].name} for rest"
  })
}

fn chain() -> Ledger {
  traded(
    ["ann sat1-day", "bob sat3-day", "cat sat5-day", "dan sat7-day", "eve sat9-day"],
    [
      "swap T1 ann sat1-day bob sat3-day",
      "swap T2 cat sat5-day bob sat1-day",
      "swap T3 dan sat7-day eve sat9-day",
      "favor T4 bob sat5-day eve",
    ],
  )
}

// Ann can only take Sunday because Bob has taken her Saturday night.
fn rested_for_sunday() -> Ledger {
  traded(
    ["ann sat1-night", "bob", "cat sun1-day", "dan"],
    ["favor T1 ann sat1-night bob", "favor T2 cat sun1-day ann"],
  )
}

// Ann could only take Sunday because she'd swapped Saturday night away, and has passed Sunday on.
fn sunday_passed_on() -> Ledger {
  traded(
    ["ann sat1-night", "bob sat5-day", "cat sun1-day", "dan"],
    [
      "swap T1 ann sat1-night bob sat5-day",
      "favor T2 cat sun1-day ann",
      "favor T3 ann sun1-day dan",
    ],
  )
}

// ---- Making trades

test "a shift that's traded onward records the trade that it came by" {
  ledger = traded(
    ["ann sat1-day", "bob sat2-day", "cat"],
    ["swap T1 ann sat1-day bob sat2-day", "favor T2 bob sat1-day cat"],
  )

  expect ledger.who_works() == "cat ann"
  expect ledger.record.trades[0].moves.all(move => move.from.by is none)
  expect ledger.record.trades[1].moves[0].from == Holding { doctor: bob, by: 0 }
}

test "a favor is owed until it's returned, and a swap owes nothing" {
  var ledger = traded(["ann sat1-day", "bob sat2-day"], ["favor T1 ann sat1-day bob"])
  expect ledger.position().favors.owed(ann, bob) == 1
  ledger.deal("favor T2 bob sat2-day ann")
  expect ledger.position().favors == Favors.new()
  ledger.deal("swap T3 ann sat2-day bob sat1-day")
  expect ledger.position().favors == Favors.new()
}

test "two shifts that clash can be swapped for each other" {
  ledger = traded(["ann sat1-day", "bob sat1-night"], ["swap T1 ann sat1-day bob sat1-night"])
  expect ledger.who_works() == "bob ann"
}

test "a trade that's refused changes nothing" {
  var ledger = traded(["ann sat1-night", "bob sun1-day sat2-day", "cat sat4-day", "fay"], [])
  too_close = "bob would lack rest (11 hours between shifts)"
  expect ledger.refusal("favor T ann sat1-night ann") == "ann is on both sides"
  expect ledger.refusal("favor T ann sat2-day cat") == "ann doesn't have sat2-day"
  expect ledger.refusal("swap T ann sat1-night bob sat4-day") == "bob doesn't have sat4-day"
  expect ledger.refusal("favor T ann sat1-night fay")
    == "sat1-night needs grade F2, which fay isn't"
  expect ledger.refusal("favor T ann sat1-night bob") == too_close
  expect ledger.refusal("swap T bob sat2-day ann sat1-night") == too_close

  Checker.breaches.answer_next(glue.LibraryError { message: "broken" })
  expect ledger.deal("favor T ann sat1-night cat") fails glue.LibraryError { .. }
  expect ledger.who_works() == "ann bob bob cat" and ledger.record.trades.is_empty()
}

// ---- Trades that fall for a shift

test "a cancellation follows a shift onward, and then the shift that it was swapped for" {
  var ledger = chain()
  expect ledger.unwound("T1") == ["T1", "T2 on T1 for sat1-day", "T4 on T2 for sat5-day"]
  expect ledger.who_works() == "ann bob cat eve dan"
  expect ledger.position().favors == Favors.new()
}

test "canceling the middle of a chain leaves its start" {
  var ledger = chain()
  expect ledger.unwound("T2") == ["T2", "T4 on T2 for sat5-day"]
  expect ledger.who_works() == "bob ann cat eve dan"
}

test "only a trade that stands can be canceled" {
  var ledger = chain()
  _ = ledger.cancel("T2")
  expect ledger.cancel(each("T2", "T4", "T9")) fails :not_in_force(_)
  expect ledger.who_works() == "bob ann cat eve dan"
}

test "a favor that was returned with another shift stands, and is then owed the other way" {
  var ledger = traded(
    ["ann sat1-day", "bob sat2-day"],
    ["favor T1 ann sat1-day bob", "favor T2 bob sat2-day ann"],
  )

  expect ledger.unwound("T1") == ["T1"]
  expect ledger.position().favors.owed(bob, ann) == 1
}

// ---- Trades that fall for rest

test "a trade that relied on the canceled one for rest is undone" {
  var ledger = rested_for_sunday()
  expect ledger.record.trades[1].for_rest
    == [RestReliance { on: 0, doctor: ann, freed: ShiftId(0) }]
  expect ledger.unwound("T1") == ["T1", "T2 on T1 for rest"]
  expect ledger.who_works() == "ann cat"
}

test "a trade that relied for rest stands while its shift is passed on, and falls if it comes back" {
  var ledger = rested_for_sunday()
  ledger.deal("favor T3 ann sun1-day dan")
  expect ledger.unwound("T1") == ["T1"] and ledger.who_works() == "ann dan"
  expect ledger.unwound("T3") == ["T2 on T1 for rest", "T3"] and ledger.who_works() == "ann cat"
}

test "a trade that relied for rest stands if the freed shift goes back past its doctor" {
  var ledger = traded(
    ["ann", "bob", "cat sun1-day", "dan sat1-night"],
    ["favor T1 dan sat1-night ann", "favor T2 ann sat1-night bob", "favor T3 cat sun1-day ann"],
  )

  expect ledger.unwound("T1") == ["T1", "T2 on T1 for sat1-night"]
}

test "consequences pass from rest to rest, and on to a shift" {
  var ledger = traded(
    ["ann sat1-night sat5-day", "bob", "cat sun1-day", "dan sun1-night", "eve"],
    [
      "favor T1 ann sat1-night bob",
      "swap T2 cat sun1-day ann sat5-day",
      "favor T3 dan sun1-night cat",
      "favor T4 cat sat5-day eve",
    ],
  )

  expect ledger.unwound("T1")
    == ["T1", "T2 on T1 for rest", "T3 on T2 for rest", "T4 on T2 for sat5-day"]
  expect ledger.who_works() == "ann ann cat dan"
}

test "a trade that needs just one of two others falls with the second" {
  var ledger = traded(
    ["ann sat1-day sat2-day", "bob", "cat sat3-day"],
    ["favor T1 ann sat1-day bob", "favor T2 ann sat2-day bob", "favor T3 cat sat3-day ann"],
  )

  (first, second) = each(("T1", "T2"), ("T2", "T1"))
  expect ledger.unwound(first) == [first]
  expect ledger.unwound(second) == [second, "T3 on {second} for rest"]
  expect ledger.who_works() == "ann ann cat"
}

test "of the trades in a breach, the one that first made it too much is undone" {
  var ledger = traded(
    ["ann sat1-day", "bob", "cat sat2-day sun2-day", "dan sat3-day"],
    [
      "favor T1 ann sat1-day bob",
      "favor T2 cat sat2-day ann",
      "favor T3 dan sat3-day ann",
      "favor T4 cat sun2-day ann",
    ],
  )

  expect ledger.unwound("T1") == ["T1", "T3 on T1 for rest"]
}

test "a trade stands if undoing it wouldn't mend the breach" {
  var ledger = traded(
    ["ann sat1-night sat2-day", "bob", "cat sat3-day", "dan sat1-day"],
    [
      "favor T1 ann sat2-day bob",
      "favor T2 cat sat3-day ann",
      "swap T3 ann sat1-night dan sat1-day",
    ],
  )

  expect ledger.unwound("T1") == ["T1", "T2 on T1 for rest"]
}

test "a trade that relied on the canceled one to stay within 72 hours is undone" {
  var ledger = traded(
    ["ann mon1-day tue1-day wed1-day thu1-day fri1-day sat1-day", "bob", "cat sun1-day"],
    ["favor T1 ann mon1-day bob", "favor T2 cat sun1-day ann"],
  )

  expect ledger.unwound("T1") == ["T1", "T2 on T1 for rest"]
}

// Ann gets two shifts back, but works the first weekend whether or not she has its Saturday.
test "a shift that makes no difference isn't named as the reason" {
  var ledger = traded(
    ["ann sat1-day sun1-day sat2-day", "bob sat7-day", "cat sat3-day", "dan sat9-day"],
    [
      "swap T1 ann sat1-day bob sat7-day",
      "swap T2 bob sat1-day dan sat9-day",
      "swap T3 ann sat2-day bob sat9-day",
      "favor T4 cat sat3-day ann",
    ],
  )

  expect ledger.unwound("T1").last() == "T4 on T3 for rest"
  reliance = RestReliance { on: 2, doctor: ann, freed: ShiftId(2) }
  expect ledger.fates[3]
    == :undone(:lost_rest(reliance, rule: "at most two weekends running"), none)
}

test "no search is made for a different trade to undo, though just T3 would do" {
  var ledger = traded(
    ["ann sun1-day sat2-night", "bob", "cat sat2-day", "dan sat3-day"],
    [
      "favor T1 ann sat2-night bob",
      "swap T2 cat sat2-day ann sun1-day",
      "favor T3 cat sun1-day ann",
      "swap T4 ann sat2-day dan sat3-day",
    ],
  )

  expect ledger.unwound("T1")
    == ["T1", "T2 on T1 for rest", "T3 on T2 for sun1-day", "T4 on T2 for sat2-day"]
}

// ---- Trades that stand after all, or are put back

// Bob gets a third weekend running, which T5 was the last to add to. Undoing that would hand Ann
// back the night that she can no longer work, but it's T4 that has to go, and that's enough.
test "trades stand if the fall that threatened them turns out not to be needed" {
  var ledger = traded(
    ["ann sat3-day", "bob sat1-day sun3-night", "cat sat3-night", "dan sat2-day", "eve"],
    [
      "swap T1 ann sat3-day bob sat1-day",
      "favor T2 bob sat3-day eve",
      "favor T3 cat sat3-night ann",
      "favor T4 dan sat2-day bob",
      "swap T5 ann sat3-night bob sun3-night",
    ],
  )

  if each(false, true) { ledger.confirm("T5") }
  expect ledger.unwound("T1") == ["T1", "T2 on T1 for sat3-day", "T4 on T1 for rest"]
  expect ledger.who_works() == "ann bob ann bob dan"
}

test "a trade is put back without one that passed its shift on, if that would fall anyway" {
  var ledger = traded(
    [
      "ann sat1-day sat2-night sat5-day",
      "bob sun2-day sat3-day",
      "cat",
      "dan sun3-day",
      "eve sat4-day",
    ],
    [
      "swap T1 ann sat1-day bob sat3-day",
      "swap T2 dan sun3-day ann sat5-day",
      "swap T3 dan sat5-day eve sat4-day",
      "favor T4 dan sat4-day bob",
      "swap T5 ann sat2-night bob sun2-day",
      "favor T6 ann sun2-day cat",
    ],
  )

  expect ledger.unwound("T1") == ["T1", "T4 on T1 for rest"]
}

// T4 relied on both T2 and T3, and T5 is too much for Bob.
test "a trade is put back though it wouldn't save all that fell with another" {
  var ledger = traded(
    [
      "ann sat1-day sat2-night sat5-day",
      "bob sun2-day sat3-day sun5-day",
      "cat sun3-day sat4-day sun4-day",
      "dan sat2-day",
      "eve",
    ],
    [
      "swap T1 ann sat1-day bob sat3-day",
      "swap T2 cat sun3-day ann sat5-day",
      "swap T3 bob sat1-day cat sun4-day",
      "swap T4 dan sat2-day cat sat4-day",
      "swap T5 bob sun5-day dan sat4-day",
      "swap T6 ann sat2-night bob sun2-day",
      "favor T7 ann sun2-day eve",
    ],
  )

  expect ledger.unwound("T1") == ["T1", "T3 on T1 for sat1-day", "T5 on T1 for rest"]
}

// Undoing T2 would bring Cat's breach back, and undoing T3 would bring Eve's.
test "a cancellation goes through if it takes two trades to be put back for everyone to be rested" {
  var ledger = traded(
    [
      "ann sat1-day sat2-night",
      "bob sun2-day sat3-day",
      "cat sun3-day sat4-day sun5-day",
      "dan",
      "eve sat3-day-a sat3-day-b",
    ],
    [
      "swap T1 ann sat1-day bob sat3-day",
      "favor T2 cat sun3-day ann",
      "favor onward ann sat3-day dan",
      "favor T3 eve sat3-day-a ann",
      "favor T4 cat sat4-day bob",
      "swap T5 ann sat2-night bob sun2-day",
      "favor T6 ann sun2-day dan",
    ],
  )

  expect ledger.unwound("T1") == ["T1", "onward on T1 for sat3-day", "T4 on T1 for rest"]
}

// T5 relied on T2 and T3. T7 then hands Cat the weekend that T3 had freed.
test "a trade stays undone if a shift that its doctor took later would make it too much" {
  var ledger = traded(
    ["ann sat1-day sat2-night sat5-day", "bob sun2-day sat3-day", "cat sun3-day sat4-day", "dan"],
    [
      "swap T1 ann sat1-day bob sat3-day",
      "swap T2 cat sun3-day ann sat5-day",
      "favor T3 cat sat4-day bob",
      "swap T4 ann sat2-night bob sun2-day",
      "favor T5 ann sun2-day cat",
      "favor T6 cat sat5-day dan",
      "favor T7 bob sat4-day cat",
    ],
  )

  expect ledger.unwound("T1") == ["T1"]
  expect ledger.unwound("T2") == ["T2", "T5 on T2 for rest", "T6 on T2 for sat5-day"]
}

// ---- Cancellations that are refused for rest, or that fail

test "a breach that the record doesn't account for refuses the cancellation" {
  var ledger = traded(
    ["ann sat1-day", "bob", "cat sat5-day"],
    ["favor T1 ann sat1-day bob", "favor T2 cat sat5-day ann"],
  )

  shifts: List<Text> = each(["sat1-day"], ["sat1-day", "sat5-day"])
  breach = Breach { rule: "new", shifts }
  answers: List<List<Breach>> = [[breach], [], [breach]]
  for answer in answers[..shifts.size + 1] { Checker.breaches.answer_next(answer) }

  expect ledger.cancel("T1") fails :leaves_short(_, _)
  expect ledger.fates == [:standing, :standing]
}

test "a breach in the published roster only blocks a cancellation that would bring it back" {
  var ledger = traded(["ann sat1-night sun1-day sat5-day", "bob"], ["favor T1 ann sat5-day bob"])
  expect ledger.unwound("T1") == ["T1"]

  ledger.deal("favor T2 ann sun1-day bob")
  expect ledger.cancel("T2") fails :leaves_short(_, _)
  expect ledger.who_works() == "ann bob ann"
}

// T3 is what takes Ann past 72 hours, and undoing it would put her Sunday back after Saturday
// night. That clash is none of T2's doing.
test "a published breach that would come back isn't blamed on an earlier trade" {
  var ledger = traded(
    [
      "ann mon1-day tue1-day wed1-day thu1-day sat1-night sun1-day",
      "bob fri1-day",
      "cat sun1-night",
    ],
    [
      "favor T1 ann sat1-night bob",
      "favor T2 bob fri1-day ann",
      "swap T3 ann sun1-day cat sun1-night",
    ],
  )

  expect ledger.cancel("T1") fails :leaves_short(_, "11 hours between shifts")
}

test "a refusal names the doctor who was first found to be short, if they still are" {
  var ledger = traded(
    ["cat sun1-day-a sun1-day-b", "ann sat1-night", "bob sat5-day sat5-night"],
    ["swap T1 ann sat1-night bob sat5-day", "favor T2 cat sun1-day-a ann"],
  )

  expect ledger.cancel("T1") fails :leaves_short(doctor, _) and doctor == DoctorId(2)
}

test "if the checker fails partway through a cancellation, nothing changes" {
  var ledger = rested_for_sunday()
  clash = Breach { rule: "too close", shifts: ["sat1-night", "sun1-day"] }
  answers: List<List<Breach>> = [[clash], [], [clash], [clash], []]
  for answer in answers[..each(0..=answers.size)] { Checker.breaches.answer_next(answer) }
  Checker.breaches.answer_next(glue.LibraryError { message: "broken" })
  expect ledger.cancel("T1") fails glue.LibraryError { .. }
  expect ledger.fates == [:standing, :standing] and ledger.who_works() == "bob ann"
}

// ---- Making trades once shifts have begun

test "a shift can be traded until the moment that it starts" {
  var ledger = traded(["ann sat1-day", "bob"], [])
  ledger.set_clock(ledger.record.roster.shifts[0].starts.moment - 1m)
  expect ledger.refusal("favor T1 ann sat1-day bob") == "accepted"
  ledger.begin("sat1-day")
  expect ledger.refusal("favor T2 bob sat1-day ann") == "sat1-day has begun"
}

test "the first begun shift on the line is named, before any other reason" {
  var ledger = traded(["ann sat1-day sat2-day", "bob sun1-day", "fay"], [])
  ledger.begin("sun1-day")
  line = each(
    "swap T bob sun1-day ann sat1-day",
    "swap T ann sat2-day bob sun1-day",
    "swap T fay sat2-day bob sun1-day",
    "favor T bob sun1-day bob",
    "favor T bob sun1-day fay",
  )

  expect ledger.refusal(line) == "sun1-day has begun"
}

test "a new trade doesn't rely on resting during a shift that has begun" {
  var ledger = traded(
    ["ann sat1-day sat2-day", "bob", "cat sat3-day"],
    ["favor T1 ann sat1-day bob", "favor T2 ann sat2-day bob"],
  )

  // Without the first weekend, the second is harmless too.
  ledger.begin("sat1-day")
  ledger.deal("favor T3 cat sat3-day ann")
  expect ledger.record.trades[2].for_rest.is_empty()
}

test "a breach stops a trade until all of its shifts have begun, and those still count for rest" {
  var ledger = traded(["ann sat1-night sun1-day", "bob sat2-day sat3-day"], [])
  ledger.begin("sat1-night")
  expect ledger.refusal("favor T1 bob sat2-day ann")
    == "ann would lack rest (11 hours between shifts)"

  ledger.begin("sun1-day")
  expect ledger.refusal("favor T2 bob sat2-day ann") == "accepted"
  expect ledger.refusal("favor T3 bob sat3-day ann")
    == "ann would lack rest (at most two weekends running)"
}

// ---- Canceling trades whose shifts have begun

test "a trade can't be canceled once all of its shifts have begun" {
  var ledger = traded(
    ["ann sat1-day", "bob sun1-day", "cat sat1-night", "dan"],
    [
      "favor T1 cat sat1-night dan",
      "swap T2 ann sat1-day bob sun1-day",
      "favor T3 dan sat1-night cat",
    ],
  )

  _ = ledger.cancel("T3")
  ledger.begin("sun1-day")
  expect ledger.cancel(each("T1", "T2")) fails :all_begun(_)
  expect ledger.cancel("T3") fails :not_in_force(_)
  expect ledger.who_works() == "bob ann dan"
}

test "when a swap is canceled halfway, its begun shift stays, and is owed as a favor" {
  line = each("swap T1 ann sat1-day bob sat3-day", "swap T1 bob sat3-day ann sat1-day")
  var ledger = traded(["ann sat1-day", "bob sat3-day"], [line])
  ledger.begin("sat1-day")
  expect ledger.unwound("T1") == ["T1"]

  ledger.begin(each("sat1-day", "sat3-day"))
  expect ledger.cancel("T1") fails :not_in_force(_)
  expect ledger.who_works() == "bob bob" and ledger.position().favors.owed(ann, bob) == 1
}

test "a swap that was undone before either shift began stays wholly undone" {
  var ledger = chain()
  _ = ledger.cancel("T2")
  ledger.begin("sat1-day")
  expect ledger.unwound("T1") == ["T1"] and ledger.who_works() == "bob bob cat eve dan"
  expect ledger.position().favors.owed(bob, cat) == 0
}

test "a trade that passed a begun shift on stands" {
  var ledger = chain()
  ledger.begin("sat1-day")
  expect ledger.unwound("T1") == ["T1"] and ledger.who_works() == "cat bob eve eve dan"
  expect ledger.position().favors.owed(ann, bob) == 1
}

test "the favor for a begun shift outlasts the trade that the shift came by" {
  var ledger = chain()
  ledger.begin("sat1-day")
  expect ledger.unwound("T2") == ["T2", "T4 on T2 for sat5-day"] and ledger.unwound("T1") == ["T1"]
  expect ledger.who_works() == "cat bob cat eve dan"
  expect ledger.position().favors.owed(bob, cat) == 1
}

test "a swap that falls for rest keeps its begun shift too" {
  var ledger = traded(
    ["ann sat1-day sat5-night", "bob sun5-day", "cat"],
    ["favor T1 ann sat5-night cat", "swap T2 ann sat1-day bob sun5-day"],
  )

  ledger.begin("sat1-day")
  expect ledger.unwound("T1") == ["T1", "T2 on T1 for rest"]
  expect ledger.who_works() == "bob ann bob" and ledger.position().favors.owed(ann, bob) == 1
}

// ---- Begun shifts, and trades that fall for rest

// Both of Ann's first shifts are also part of the three weekends that she'd now work.
test "a breach of begun shifts doesn't stop a cancellation" {
  var ledger = traded(
    ["ann sat1-night sun1-day sat3-day", "bob", "cat sat2-day"],
    ["favor T1 ann sat3-day bob"],
  )

  ledger.begin("sun1-day")
  ledger.deal("favor T2 cat sat2-day ann")
  expect ledger.unwound("T1") == ["T1", "T2 on T1 for rest"]
  expect ledger.who_works() == "ann ann ann cat"
}

// Ann gives up the third weekend, and then takes the other two in the order that's given.
fn first_two_weekends(script: [Str]) -> Ledger {
  entries = ["ann sat3-day", "bob sun1-day", "cat sat2-day", "dan sat1-day"]
  traded(entries, ["favor T1 ann sat3-day bob"] + script)
}

test "a begun shift counts as its doctor's all along, so an earlier trade falls in its place" {
  var ledger = first_two_weekends([
    "favor T2 dan sat1-day ann",
    "favor T3 cat sat2-day ann",
    "swap T4 ann sat1-day bob sun1-day",
  ])

  ledger.begin("sun1-day")
  expect ledger.unwound("T1") == ["T1", "T3 on T1 for rest"]
}

test "a cancellation is refused if the trade to blame in a begun one's place didn't rely on it" {
  var ledger = first_two_weekends(["favor T2 cat sat2-day ann", "favor T3 dan sat1-day ann"])
  ledger.begin("sat1-day")
  expect ledger.cancel("T1") fails :leaves_short(_, "at most two weekends running")
  expect ledger.unwound("T2") == ["T2"] and ledger.unwound("T1") == ["T1"]
}

test "a cancellation is refused if the begun shifts and the rostered ones are too much" {
  var ledger = first_two_weekends(["favor T2 dan sat1-day ann", "favor T3 cat sat2-day ann"])
  ledger.begin("sat2-day")
  expect ledger.cancel("T1") fails :leaves_short(_, "at most two weekends running")
}

test "a trade that relied on resting during a begun shift stands" {
  var ledger = sunday_passed_on()
  ledger.begin("sat1-night")
  expect ledger.unwound("T3") == ["T3"] and ledger.unwound("T1") == ["T1"]
  expect ledger.who_works() == "bob bob ann"
}

test "no trade falls for resting during a kept shift, even if another trade had handed that back" {
  var ledger = sunday_passed_on()
  ledger.deal("favor T4 bob sat1-night ann")
  ledger.begin("sat1-night")
  expect ledger.unwound("T1") == ["T1"]
  expect ledger.cancel("T3") fails :leaves_short(_, "11 hours between shifts")
}

test "a trade can fall over a begun shift that a cancellation handed back before it began" {
  var ledger = sunday_passed_on()
  _ = ledger.cancel("T1")
  ledger.begin("sat1-night")
  expect ledger.unwound("T3") == ["T2 on T1 for rest", "T3"]
}

// Ann's Sunday now clashes with both nights, and T2 relied on T1 to be free of one of them.
test "a trade that lost the rest it relied on falls, even if a begun shift is in its way too" {
  var ledger = traded(
    ["ann sun1-night", "bob", "cat sun1-day", "dan", "eve sat1-night"],
    [
      "favor T1 ann sun1-night bob",
      "favor T2 cat sun1-day ann",
      "favor T3 ann sun1-day dan",
      "favor T4 eve sat1-night ann",
    ],
  )

  ledger.begin("sat1-night")
  expect ledger.cancel("T3") fails :leaves_short(_, "11 hours between shifts")
  expect ledger.unwound("T1") == ["T1"] and ledger.unwound("T3") == ["T2 on T1 for rest", "T3"]
}

// ---- Confirmed trades

test "a confirmed trade can't be canceled, whether or not its shifts have begun" {
  var ledger = traded(["ann sat1-day", "bob sat3-day"], ["swap T1 ann sat1-day bob sat3-day"])
  if each(none, "sat1-day", "sat3-day") is some(shift) { ledger.begin(shift) }
  for _ in 0..each(1, 2) { ledger.confirm("T1") }
  expect ledger.cancel("T1") fails :is_confirmed("T1")
  expect ledger.who_works() == "bob ann" and ledger.position().favors == Favors.new()
}

test "only a trade that stands can be confirmed" {
  var ledger = chain()
  ledger.begin("sat1-day")
  _ = ledger.cancel("T2")
  expect ledger.confirm(each("T2", "T4", "T9")) fails :not_in_force(_)
  expect ledger.confirmed.is_empty()
}

test "a trade that passes on a confirmed trade's shift can still be canceled" {
  var ledger = chain()
  ledger.confirm("T1")
  expect ledger.unwound("T2") == ["T2", "T4 on T2 for sat5-day"]
}

test "a cancellation is refused if a confirmed trade would lose its shift" {
  var ledger = chain()
  ledger.confirm("T4")
  expect ledger.cancel(each("T1", "T2")) fails :undoes_confirmed("T4")
  ledger.confirm("T2")
  expect ledger.cancel("T1") fails :undoes_confirmed("T2")
  expect ledger.unwound("T3") == ["T3"] and ledger.who_works() == "cat ann eve dan eve"
}

test "a confirmed swap isn't undone in part" {
  var ledger = traded(
    ["ann sat3-day", "bob", "cat sat1-day"],
    ["favor T1 ann sat3-day bob", "swap T2 bob sat3-day cat sat1-day"],
  )

  ledger.confirm("T2")
  ledger.begin("sat1-day")
  expect ledger.cancel("T1") fails :undoes_confirmed("T2")
}

test "a confirmed trade stops holding up a cancellation once the shift it relied on has begun" {
  var ledger = chain()
  ledger.confirm("T2")
  ledger.begin("sat1-day")
  expect ledger.unwound("T1") == ["T1"]
}

test "a cancellation is refused if a confirmed trade would fall for rest" {
  var ledger = rested_for_sunday()
  ledger.confirm("T2")
  expect ledger.cancel("T1") fails :undoes_confirmed("T2")
  expect ledger.who_works() == "bob ann"
}

test "a cancellation is refused if an older confirmed trade would fall for rest" {
  var ledger = sunday_passed_on()
  ledger.confirm("T2")
  expect ledger.unwound("T1") == ["T1"]
  expect ledger.cancel("T3") fails :undoes_confirmed("T2")
}

test "no other trade falls for rest in a confirmed one's place" {
  var ledger = traded(
    ["ann sat1-day", "bob", "cat sat2-day", "dan sat3-day"],
    ["favor T1 ann sat1-day bob", "favor T2 cat sat2-day ann", "favor T3 dan sat3-day ann"],
  )

  ledger.confirm("T3")
  expect ledger.cancel("T1") fails :undoes_confirmed("T3")
  expect ledger.unwound("T2") == ["T2"] and ledger.unwound("T1") == ["T1"]
}
