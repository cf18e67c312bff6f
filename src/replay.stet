// Puts each request to the old roster and to the new, and keeps what came of it.
import ./ledger { Ledger, Refusal }
import ./notices { Notice, Undone }
import ./old_roster { OldAnswer }
import ./position { Difference, Position }
import ./putting_back
import ./record { TradeId }
import ./requests { Action, Request }
import ./rest_rules { Unrested }
import ./roster { Roster, ShiftId }
import ./unwind

// What the new roster did with a request.
pub type Outcome =
  | traded(TradeId)
  | confirmed
  | unwound(undone: List<TradeId>, tell: List<Notice>)
  | refused(Refusal)
  | clock_set

// How a request moved the two rosters apart or together. In each Difference here, `first` is the
// old roster's doctor and `second` is the new one's.
pub data Drift { new_differences: List<Difference> = [], agreed_again: List<ShiftId> = [] }

pub data Step { request: Request, old_answer: OldAnswer, outcome: Outcome, drift: Drift }

// How one roster stands after the last request.
pub data Ending { position: Position, breaches: List<Unrested> }

pub data Replay {
  steps: List<Step>,
  book: Ledger,
  older: Ending,
  newer: Ending,
  differences: List<Difference>,
  tell: List<Notice>,  // Those who'd be affected if the new roster replaced the old now.
}

pub spec fn Replay.are_rosters_same(self) -> Bool {
  position.are_same(@book.record.roster, @older.position, @newer.position)
}

pub spec fn has_outcomes(steps: [Step]) -> Bool {
  are_all_kept = every apply(_, action) returned outcome {
    any step in steps { step.request.action == action and step.outcome == outcome }
  }

  are_all_kept and every step in steps {
    if step.outcome is :refused(_) {
      any apply(_, action) failed _ { step.request.action == action }
    } else {
      any apply(_, action) returned outcome {
        step.request.action == action and step.outcome == outcome
      }
    }
  }
}

pub fn run(published: Roster, requests: [Request]) -> Replay {
  claim if succeeds {
    result.newer.position == result.book.position()
      and identical(result.book.record.roster, published)
  }

  claim if succeeds {
    position.lists_every_difference(
      result.differences, result.older.position, result.newer.position,
    )
  }

  claim if succeeds {
    position.lists_only_differences(
      result.differences, result.older.position, result.newer.position,
    )
  }

  claim if succeeds {
    notices.are_exact(result.tell, published, result.older.position, result.newer.position, [])
  }

  claim if succeeds { result.ends_alike() == result.are_rosters_same() }

  // Each request has its step, and no outcome is dropped or made up on the way to the report.
  claim if succeeds {
    result.steps.map(step => step.request) == requests and has_outcomes(result.steps)
  }

  var older = old_roster.start(published), book = Ledger.new(published)
  var steps = List<Step>(), before = List<Difference>()
  for request in requests {
    // Each step so far has its request's own outcome.
    invariant has_outcomes(steps)

    old_answer = older.apply(published, request.action)
    outcome = apply(edit book, request.action) catch Refusal(refusal) { Outcome.refused(refusal) }

    // Comparing the rosters takes most of a replay's time, so it's only done when it can matter.
    var drift = Drift {}
    if request.action.can_move_shifts() {
      after = position.differences(older.position(published), book.position())
      drift = Drift.between(before, after)
      before = after
    }

    steps.push(Step { request, old_answer, outcome, drift })
  }

  (old_position, new_position) = (older.position(published), book.position())
  tell = notices.between(published, old_position, new_position, [])
  proof notices.none_means_same(tell, published, old_position, new_position)
  Replay {
    steps,
    book,
    older: ending(published, old_position),
    newer: ending(published, new_position),
    differences: position.differences(old_position, new_position),
    tell,
  }
}

fn Drift.between(before: [Difference], after: [Difference]) -> Drift {
  known = Set.of(before)
  differing = Set.of(after.map(difference => difference.shift))
  Drift {
    new_differences: after.filter(difference => not known.has(difference)),
    agreed_again: before
      .map(difference => difference.shift)
      .filter(shift => not differing.has(shift)),
  }
}

fn ending(published: Roster, take last: Position) -> Ending {
  Ending { breaches: rest_rules.audit(published, last.holders), position: last }
}

fn apply(edit book: Ledger, action: Action) -> Outcome {
  claim if fails { identical(book, old book) }
  claim identical(book.record.roster, old book.record.roster)

  // No request of any kind costs a doctor their rest.
  claim if succeeds {
    rest_rules.keeps_rest(book.record.roster, (old book).staffing(), book.staffing())
  }

  // Nor does any move a begun shift, or leave someone without the credit for one.
  claim roster.keeps_begun(
    book.record.roster,
    book.record.now,
    (old book).staffing(),
    book.staffing(),
  )
  claim ledger.credits_begun_shifts(book.record, (old book).fates, book.fates)

  // Only a `now` line changes the time, and it changes nothing else.
  claim if action is :set_clock(moment) {
    book.record.now == moment
      and book.record.trades == old book.record.trades
      and book.fates == old book.fates
  } else {
    book.record.now == old book.record.now
  }

  // No request withdraws a confirmation, or undoes a confirmed trade.
  claim every id in (old book).confirmed { book.confirmed.has(id) and book.fates[id] is :standing }

  // Only a `confirm` line confirms a trade, and it changes nothing else.
  claim if action is :confirm(name) {
    identical(book.record, old book.record)
      and book.fates == old book.fates
      and if book.named(name) is some(id) and book.fates[id] is :standing {
        succeeds and result is :confirmed and book.confirmed.has(id)
      } else {
        fails
      }
  } else {
    book.confirmed == old book.confirmed
  }

  claim if succeeds and action is :trade(deal) {
    result is :traded(id)
      and id < book.record.trades.size
      and ledger.records(book.record.trades[id], deal)
  }

  // It's the trade that the request names that's canceled, and none falls for rest needlessly.
  claim if succeeds and action is :cancel(name) {
    putting_back.no_fall_is_needless(book.record, (old book).fates, book.fates)
      and any id, trade in book.record.trades {
        trade.name == name and unwind.cancels_only((old book).fates, book.fates, id)
      }
  }

  claim if succeeds and result is :unwound(undone, _) {
    every id, fate in book.fates { undone.has(id) == (fate != (old book).fates[id]) }
  }

  claim if succeeds and action is :cancel(_) {
    result is :unwound(undone, tell)
      and notices.are_exact(
        tell,
        book.record.roster,
        (old book).position(),
        book.position(),
        undone.map(id => Undone.of(book.record.trades[id], book.fates[id])),
      )
  }

  match action {
    :trade(deal) => :traded(book.trade(deal))
    :confirm(name) => {
      book.confirm(name)
      :confirmed
    }
    :cancel(name) => {
      before = book.position()
      undone = book.cancel(name)
      trades = undone.map(id => Undone.of(book.record.trades[id], book.fates[id]))
      :unwound(undone, tell: notices.between(book.record.roster, before, book.position(), trades))
    }
    :set_clock(moment) => {
      book.set_clock(moment)
      :clock_set
    }
  }
}

pub fn Replay.ends_alike(self) -> Bool { @tell.is_empty() }
