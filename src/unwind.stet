// Works out which trades fall when one is canceled.
import ./record { Fate, Record, Trade, TradeId }

// Returns every trade's fate once `canceled` and all that has to go with it are undone.
pub fn fates_without(record: Record, fates: [Fate], canceled: TradeId) -> List<Fate> {
  var after = copy fates
  undo(record, edit after, canceled, :canceled)
  after
}

// Undoes one trade, and each that passed on a shift which it moved. A trade only relies on earlier
// ones, so one pass follows a chain to its end.
fn undo(record: Record, edit fates: List<Fate>, first: TradeId, take fate: Fate) {
  fates[first] = fate
  for later in first + 1..fates.size {
    if fates[later] is :standing { fates[later] = fate_by_shifts(record.trades[later], fates) }
  }
}

fn fate_by_shifts(trade: Trade, fates: [Fate]) -> Fate {
  for move in trade.moves {
    if move.from.by is some(source) and fates[source] is not :standing {
      return :lost_shift(on: source, shift: move.shift)
    }
  }

  :standing
}
