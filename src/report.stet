// Words a replay for the person who keeps the roster.
import ./ledger { Ledger }
import ./notices { Notice }
import ./old_roster { OldAnswer }
import ./position { Difference, Favors }
import ./record { Record, RestReliance, TradeId }
import ./replay { Ending, Outcome, Replay, Step }
import ./roster { DoctorId, Roster, ShiftId }

pub fn full(ended: Replay) -> Text {
  ended.steps.map(step => "{step_text(ended.book, step)}\n").join("") + summary(ended)
}

// Just how the two rosters end.
pub fn summary(ended: Replay) -> Text {
  claim result.starts_with(
    if ended.ends_alike() { "The rosters end alike." } else { "The rosters end differently." }
  )

  published = ended.book.record.roster
  shifts = ended.differences.map(difference => {
    "{published.shifts[difference.shift].name}: {both_holders(published, difference)}"
  })

  tell = ended.tell.map(notice => notice_text(published, notice))
  var text: Text = if ended.ends_alike() {
    "The rosters end alike.\n"
  } else {
    "The rosters end differently.\n"
  }

  for (heading, details) in [
    ("Shifts that differ:", shifts),
    ("Favors that differ:", differing_favors(ended)),
    ("Rest rules broken in the old roster:", breaches(published, ended.older)),
    ("Rest rules broken in the new roster:", breaches(published, ended.newer)),
    ("To change from the old roster to the new:", tell),
  ] {
    if not details.is_empty() { text.add("\n{section(heading, details)}") }
  }

  text
}

fn both_holders(published: Roster, difference: Difference) -> Text {
  "old has {difference.first.name}, new has {difference.second.name}"
}

fn differing_favors(ended: Replay) -> List<Text> {
  published = ended.book.record.roster
  older = ended.older.position.favors
  newer = ended.newer.position.favors
  older.differences(newer).filter(pair => pair.0 < pair.1).sorted().map(pair => {
    "old says {debt(published, older, pair)}, new says {debt(published, newer, pair)}"
  })
}

fn debt(published: Roster, favors: Favors, pair: (DoctorId, DoctorId)) -> Text {
  owed = favors.owed(pair.0, pair.1)
  (debtor, creditor) = if owed < 0 { (pair.1, pair.0) } else { pair }
  if owed == 0 { return "{debtor.name} is even with {creditor.name}" }
  "{debtor.name} owes {creditor.name} {owed.abs().with_noun("favor", "favors")}"
}

// The checker repeats itself about a shift that spans weekends, as one with a mistyped end may.
fn breaches(published: Roster, ending: Ending) -> List<Text> {
  lines = ending.breaches.map(found => {
    shifts = Set.of(found.breach.shifts).keys()
    "{found.doctor.name} works {shifts.join(", ")} ({found.breach.rule})"
  })

  Set.of(lines).keys()
}

fn step_text(book: Ledger, step: Step) -> Text {
  published = book.record.roster
  var details = verdicts(published, step) + consequences(book, step.outcome)
  for difference in step.drift.new_differences {
    details.push(
      "{published.shifts[difference.shift].name} now differs: {both_holders(published, difference)}"
    )
  }

  for shift in step.drift.agreed_again {
    details.push("{published.shifts[shift].name} no longer differs")
  }

  section("line {step.request.line_number}: {step.request.text}", details)
}

// A line for each roster that has a verdict, or one for both if they agree.
fn verdicts(published: Roster, step: Step) -> List<Text> {
  (older, newer) = (old_verdict(step.old_answer), new_verdict(published, step.outcome))
  labeled: List<(Str, Text?)> = if older == newer {
    [("both", older)]
  } else {
    [("old", older), ("new", newer)]
  }

  labeled.filter_map(((label, verdict)) => "{label}: {try verdict}")
}

fn old_verdict(answer: OldAnswer) -> Text? {
  match answer {
    :accepted => "accepted"
    :refused(reason) => "refused, as {reason}"
    :not_asked => none
  }
}

fn new_verdict(published: Roster, outcome: Outcome) -> Text? {
  match outcome {
    :traded(_) | :confirmed | :unwound(_, _) => "accepted"
    :refused(refusal) => "refused, as {refusal.reason(published)}"
    :clock_set => none
  }
}

fn consequences(book: Ledger, outcome: Outcome) -> List<Text> {
  match outcome {
    :traded(id) => reliances(book.record, id).map(reliance => "relies {reliance}")
    :unwound(undone, tell) => undone.filter_map(id => why_undone(book, id))
      + tell.map(notice => notice_text(book.record.roster, notice))
    :confirmed | :refused(_) | :clock_set => []
  }
}

fn reliances(record: Record, id: TradeId) -> List<Text> {
  trade = record.trades[id]
  trade.moves.filter_map(move => move.from.by.map(source => for_shift(record, source, move.shift)))
    + trade.for_rest.map(reliance => for_rest(record, reliance))
}

// This is none for the trade that was canceled, which needs no explaining.
fn why_undone(book: Ledger, id: TradeId) -> Text? {
  :undone(cause, _) = book.fates[id] else panic("a trade that has fallen never stands again")
  reliance = match cause {
    :canceled => return none
    :lost_shift(on, shift) => for_shift(book.record, on, shift)
    :lost_rest(lost, rule) => "{for_rest(book.record, lost)} ({rule})"
  }

  "new also undoes {book.record.trades[id].name}, which relied {reliance}"
}

fn for_shift(record: Record, on: TradeId, shift: ShiftId) -> Text {
  "on {record.trades[on].name} for {record.roster.shifts[shift].name}"
}

fn for_rest(record: Record, reliance: RestReliance) -> Text {
  doctor = record.roster.doctors[reliance.doctor].name
  freed = record.roster.shifts[reliance.freed].name
  "on {record.trades[reliance.on].name} for {doctor} to rest during {freed}"
}

fn notice_text(published: Roster, notice: Notice) -> Text {
  "tell {notice.doctor.name}: {notice.message(published)}"
}

fn section(heading: Str, details: [Text]) -> Text {
  "{heading}\n" + details.map(detail => "  {detail}\n").join("")
}
