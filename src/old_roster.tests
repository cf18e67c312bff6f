// These tests call the real Python.
import ./helpers { names_of, ward }
import ./requests

data Ending { refusals: List<Text> = [], holders: Text, ann_owes_bob: Int = 0 }

fn small_ward() -> Roster {
  ward(["ann sat1-night", "bob sat2-day", "cat sun1-day", "dan", "fay sat4-day"])
}

fn replay(script: [Str]) -> Ending {
  published = small_ward()
  var older = start(published), refusals = List<Text>()
  for request in requests.parse(published, script.join("\n")) {
    if older.apply(published, request.action) is :refused(reason) { refusals.push(reason) }
  }

  last = older.position(published)
  Ending {
    refusals,
    holders: names_of(published, last.holders),
    ann_owes_bob: last.favors.owed(DoctorId(0), DoctorId(1)),
  }
}

test "a swap is made, and canceled once" {
  swap = "swap T1 ann sat1-night bob sat2-day"
  expect replay([swap]) == Ending { holders: "bob ann cat fay" }
  expect replay([swap, "cancel T1", "cancel T1"])
    == Ending { refusals: ["T1 isn't in force"], holders: "ann bob cat fay" }
}

test "a favor is owed until it's returned or canceled" {
  favor = "favor T1 ann sat1-night bob"
  returned = "favor T2 bob sat2-day ann"
  expect replay([favor]).ann_owes_bob == 1
  expect replay([favor, returned]).ann_owes_bob == 0
  expect replay([favor, "cancel T1"]).ann_owes_bob == 0
  expect replay([favor, returned, "cancel T1"]).ann_owes_bob == -1
}

test "a trade that's refused changes nothing" {
  expect replay([
    "favor T1 ann sat1-night ann",
    "swap T2 ann sat1-night dan sat2-day",
    "favor T3 ann sat1-night fay",
    "swap T4 bob sat2-day cat sun1-day",
    "swap T5 bob sun1-day ann sat1-night",
    "favor T6 bob sat1-night ann",
    "favor T7 ann sun1-day bob",
  ])
    == Ending {
      refusals: [
        "ann is on both sides",
        "dan doesn't have sat2-day",
        "sat1-night needs grade F2, which fay isn't",
        "ann would lack rest (11 hours between shifts)",
        "bob would lack rest (11 hours between shifts)",
      ],
      holders: "bob cat ann fay",
    }
}

// The next two tests record the faults for which this roster is being replaced.
test "swapping back takes a shift from a doctor who got it by a later trade" {
  expect replay(["favor T1 ann sat1-night dan", "swap T2 dan sat1-night bob sat2-day", "cancel T1"])
    == Ending { holders: "ann dan cat fay" }
}

test "swapping back ignores the rest rules" {
  expect replay(["favor T1 ann sat1-night dan", "favor T2 cat sun1-day ann", "cancel T1"])
    == Ending { holders: "ann bob ann fay" }
}

test "an answer with a shift missing, an unknown doctor or a wrong grade isn't believed" {
  older = start(small_ward())
  holders: List<u32> = each([0, 1, 2], [0, 1, 2, 5], [0, 1, 2, 3])
  OldRosters.holders.answer_next(holders)
  expect older.position(small_ward()) fails WrongAnswer {}
}
