// Puts each step of a history to the ledger and to its model, and expects them to agree.
import ./cancel_checks { Tally, check_cancellation }
import ./ledger { Ledger, Refusal }
import ./ledger_model { Handover, Made, Model, breaches, first_holders, worked_by }
import ./requests { Action, Deal }
import ./rest_model { busiest_week, hour }
import ./roster { DoctorId, Roster, ShiftId }

// A request in a form that can be drawn at random. Each number wraps round among what it picks
// from.
pub type Step =
  | swap(u8, u8)
  | favor(shift: u8, taker: u8)
  | confirm(u8)           // Any trade so far, or one that hasn't been made.
  | cancel_any(u8)        // The same.
  | cancel(u8)            // One of the trades that stand.
  | wait(is_early: Bool)  // Until the next shift starts, or a minute before.

// The one place that says what a step means. It's none if there's nothing to cancel or wait for.
fn Step.action(self, model: Model) -> Action? {
  (shifts, doctors) = (model.published.shifts.size, model.published.doctors.size)
  match self {
    :swap(first, second) => {
      other = Int(second) % shifts
      :trade(next_deal(model, Int(first) % shifts, model.holders()[other], other))
    }
    :favor(shift, taker) =>
      :trade(next_deal(model, Int(shift) % shifts, Int(taker) % doctors, none))
    :confirm(which) => :confirm("T{Int(which) % (model.made.size + 1)}")
    :cancel_any(which) => :cancel("T{Int(which) % (model.made.size + 1)}")
    :cancel(_) if model.standing.is_empty() => none
    :cancel(which) => :cancel("T{model.standing[Int(which) % model.standing.size]}")
    :wait(is_early) => {
      starts = model.published.shifts.map(shift => shift.starts.moment)
      next = try starts.filter(start => model.now is not some(now) or now < start).min()
      :set_clock(if is_early { next - 1m } else { next })
    }
  }
}

fn next_deal(model: Model, shift: Int, taker: Int, in_return: Int?) -> Deal {
  Deal {
    name: "T{model.made.size}",
    giver: DoctorId(model.holders()[shift]),
    shift: ShiftId(shift),
    taker: DoctorId(taker),
    in_return: in_return.map(other => ShiftId(other)),
  }
}

fn id_of(name: Str) -> Int { name[1..].to_int() else panic("a trade is named for its id") }

// `asked` is what the steps turned out to mean.
pub data Played { asked: List<Action>, tally: Tally }

pub fn play(published: Roster, steps: [Step]) -> Played {
  var book = Ledger.new(published), model = Model { published }
  var asked = List<Action>(), tally = Tally {}
  has_breach = not breaches(published, first_holders(published)).is_empty()
  for step in steps {
    action = step.action(model) else continue
    before = copy model.standing
    held = book.position().holders
    match action {
      :trade(deal) => check_trade(edit book, edit model, deal)
      :confirm(name) => check_confirmation(edit book, edit model, id_of(name))
      :cancel(name) => check_cancellation(edit book, edit model, id_of(name), edit tally)
      :set_clock(moment) => set_clock(edit book, edit model, moment)
    }

    asked.push(action)

    // With no clock, only a breach in the published roster is a reason to refuse a cancellation.
    expect tally.refused == 0 or has_breach or model.now is not none
    expect model.works(model.standing, before)
    expect model.confirmed.all(id => model.standing.has(id))
    expect_same_position(book, model)
    for shift, holder in book.position().holders {
      if holder == held[shift] { continue }
      expect not model.has_begun(shift)
      expect busiest_week(published, worked_by(Int(holder), model.holders()), shift) <= 72 * hour
    }
  }

  Played { asked, tally }
}

fn expect_same_position(book: Ledger, model: Model) {
  now = book.position()
  owed = model.owed()
  expect now.holders.map(doctor => Int(doctor)) == model.holders()
  for debtor, _ in model.published.doctors {
    for creditor, _ in model.published.doctors {
      expect now.favors.owed(DoctorId(debtor), DoctorId(creditor))
        == (owed.get((debtor, creditor)) else 0)
    }
  }
}

fn set_clock(edit book: Ledger, edit model: Model, moment: Moment) {
  book.set_clock(moment)
  model.now = moment
  for id in model.standing {
    for edit handover in model.made[id].handovers {
      if model.published.shifts[handover.shift].starts.moment <= moment { handover.is_final = true }
    }
  }
}

fn check_trade(edit book: Ledger, edit model: Model, deal: Deal) {
  (giver, taker) = (Int(deal.giver), Int(deal.taker))
  var handovers: List<Handover> = [Handover { shift: Int(deal.shift), from: giver, to: taker }]
  if deal.in_return is some(other) {
    handovers.push(Handover { shift: Int(other), from: taker, to: giver })
  }

  id = model.made.size
  model.made.push(Made { handovers, stood: model.standing, now: model.now })
  with_it = model.standing + [id]
  is_good = giver != taker and model.works(with_it, model.standing) and handovers.all(handover => {
    not model.has_begun(handover.shift)
      and model.is_rested(worked_by(handover.to, model.holders_with(with_it)))
  })

  if is_good {
    model.standing.push(id)
    model.made[id].holders = model.holders()
  } else {
    _ = model.made.pop()
  }

  if not is_good {
    expect book.trade(deal) fails Refusal(_)
    return
  }

  expect book.trade(deal) == id
  recorded = book.record.trades[id].for_rest
  expect recorded.map(each => (Int(each.on), Int(each.doctor), Int(each.freed))).sorted()
    == model.reliances(id).sorted()
}

fn check_confirmation(edit book: Ledger, edit model: Model, id: Int) {
  if model.standing.has(id) {
    book.confirm("T{id}")
    model.confirmed.push_unique(id)
  } else {
    expect book.confirm("T{id}") fails :not_in_force(_)
  }
}
