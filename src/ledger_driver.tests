// Puts each step of a history to the ledger and to its model, and expects them to agree.
import ./cancel_checks { Tally, check_cancellation }
import ./ledger { Ledger, Refusal }
import ./ledger_model { Handover, Made, Model, breaches, first_holders, worked_by }
import ./requests { Deal }
import ./rest_model { busiest_week, hour }
import ./roster { DoctorId, Roster, ShiftId }

pub type Step =
  | swap(u8, u8)
  | favor(shift: u8, taker: u8)
  | confirm(u8)
  | cancel(u8)
  | wait(is_early: Bool)

pub fn play(published: Roster, steps: [Step]) -> Tally {
  var book = Ledger.new(published), model = Model { published }, tally = Tally {}
  count = published.shifts.size
  has_breach = not breaches(published, first_holders(published)).is_empty()
  for step in steps {
    before = copy model.standing
    held = book.position().holders
    match step {
      :swap(first, second) => {
        other = Int(second) % count
        try_trade(edit book, edit model, Int(first) % count, model.holders()[other], other)
      }
      :favor(shift, taker) => try_trade(
        edit book,
        edit model,
        Int(shift) % count,
        Int(taker) % published.doctors.size,
        none,
      )
      :confirm(which) => confirm(edit book, edit model, Int(which) % (model.made.size + 1))
      :cancel(which) => if not model.standing.is_empty() {
        id = model.standing[Int(which) % model.standing.size]
        check_cancellation(edit book, edit model, id, edit tally)
      }
      :wait(is_early) => wait(edit book, edit model, is_early)
    }

    // With no clock, only a breach in the published roster is a reason to refuse a cancellation.
    expect tally.refused == 0 or has_breach or model.now is not none
    expect model.works(model.standing, before)
    expect model.confirmed.all(id => model.standing.has(id))
    expect_same_position(book, model)
    for shift, holder in book.position().holders {
      if holder == held[shift] { continue }
      expect not model.has_begun(shift)
      expect busiest_week(published, worked_by(Int(holder), model.holders()), shift) <= 72 * hour
    }
  }

  tally
}

fn expect_same_position(book: Ledger, model: Model) {
  now = book.position()
  owed = model.owed()
  expect now.holders.map(doctor => Int(doctor)) == model.holders()
  for debtor, _ in model.published.doctors {
    for creditor, _ in model.published.doctors {
      expect now.favors.owed(DoctorId(debtor), DoctorId(creditor))
        == (owed.get((debtor, creditor)) else 0)
    }
  }
}

// Moves the clock on to when the next shift starts, or to a minute before.
fn wait(edit book: Ledger, edit model: Model, is_early: Bool) {
  starts = model.published.shifts.map(shift => shift.starts.moment)
  next = starts.filter(start => model.now is not some(now) or now < start).min() else return
  moment = if is_early { next - 1m } else { next }
  book.set_clock(moment)
  model.now = moment
  for id in model.standing {
    for edit handover in model.made[id].handovers {
      if starts[handover.shift] <= moment { handover.is_final = true }
    }
  }
}

fn try_trade(edit book: Ledger, edit model: Model, shift: Int, taker: Int, in_return: Int?) {
  giver = model.holders()[shift]
  var handovers: List<Handover> = [Handover { shift, from: giver, to: taker }]
  if in_return is some(other) {
    handovers.push(Handover { shift: other, from: taker, to: giver })
  }

  id = model.made.size
  model.made.push(Made { handovers, stood: model.standing, now: model.now })
  with_it = model.standing + [id]
  is_good = giver != taker and model.works(with_it, model.standing) and handovers.all(handover => {
    not model.has_begun(handover.shift)
      and model.is_rested(worked_by(handover.to, model.holders_with(with_it)))
  })

  if is_good {
    model.standing.push(id)
    model.made[id].holders = model.holders()
  } else {
    _ = model.made.pop()
  }

  deal = Deal {
    name: "T{id}",
    giver: DoctorId(giver),
    shift: ShiftId(shift),
    taker: DoctorId(taker),
    in_return: in_return.map(other => ShiftId(other)),
  }

  if not is_good {
    expect book.trade(deal) fails Refusal(_)
    return
  }

  expect book.trade(deal) == id
  recorded = book.record.trades[id].for_rest
  expect recorded.map(each => (Int(each.on), Int(each.doctor), Int(each.freed))).sorted()
    == model.reliances(id).sorted()
}

fn confirm(edit book: Ledger, edit model: Model, id: Int) {
  if model.standing.has(id) {
    book.confirm("T{id}")
    model.confirmed.push_unique(id)
  } else {
    expect book.confirm("T{id}") fails :not_in_force(_)
  }
}
