import ./helpers { ward }
import ./ledger { Ledger }
import ./requests

// Makes the trades, cancels the first, and returns what everyone is told.
fn told(script: [Str]) -> List<Text> {
  published = ward(["ann sat1-day", "bob", "cat sat3-day", "dan sat5-day sat7-day", "eve"])
  var book = Ledger.new(published)
  for request in requests.parse(published, script.join("\n")) {
    if request.action is :trade(deal) { _ = book.trade(deal) }
    if request.action is :set_clock(moment) { book.set_clock(moment) }
  }

  before = book.position()
  ids = book.cancel("T1")
  undone = ids.map(id => Undone.of(book.record.trades[id], book.fates[id]))
  between(published, before, book.position(), undone).map(notice => {
    "{published.doctors[notice.doctor].name}: {notice.message(published)}"
  })
}

test "both sides of a canceled swap are told, and nobody else" {
  expect told(["swap T1 ann sat1-day cat sat3-day", "favor T2 dan sat5-day eve"]) == [
    "ann: T1 is off; now works sat1-day; no longer works sat3-day",
    "cat: T1 is off; now works sat3-day; no longer works sat1-day",
  ]
}

test "someone in the middle of a chain is told, though their shifts stay the same" {
  expect told(["favor T1 ann sat1-day bob", "favor T2 bob sat1-day eve"]) == [
    "ann: T1 is off; now works sat1-day; is even with bob",
    "bob: T1 is off; T2 is off; is even with ann; is even with eve",
    "eve: T2 is off; no longer works sat1-day; is even with bob",
  ]
}

test "doctors are told who owes whom now" {
  expect told([
    "favor T1 ann sat1-day dan",
    "favor T2 dan sat5-day ann",
    "favor T3 dan sat7-day ann",
  ])
    == [
      "ann: T1 is off; now works sat1-day; is owed 2 favors by dan",
      "dan: T1 is off; no longer works sat1-day; owes ann 2 favors",
    ]
}

test "both sides are told which shift is kept, and its favor settles one the other way" {
  expect told([
    "swap T1 dan sat5-day ann sat1-day",
    "favor T2 dan sat7-day ann",
    "now 2027-01-09T08:00",
  ])
    == [
      "ann: T1 is off except for sat1-day; no longer works sat5-day; is even with dan",
      "dan: T1 is off except for sat1-day; now works sat5-day; is even with ann",
    ]
}
