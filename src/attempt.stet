// What a cancellation works on, both as trades fall and as they're put back.
import ./falls { begun_shifts_stay, falls_suit_clock, keeps_falls, rules_were_broken }
import ./record { Fate, Record }
import ./roster { DoctorId, Roster, ShiftId }
import ./shortages { Shortage, are_shortages_of, find_shortages, shifts_in }

// One way for a cancellation to end, and the shortage of each doctor whom that leaves short of
// rest.
pub data Attempt { fates: List<Fate>, shortages: List<Shortage> }

// These fates only add falls to those `before`, each for a reason that's in the record.
pub spec fn is_sound(record: Record, before: [Fate], fates: [Fate]) -> Bool {
  opaque
  record.explains(before)
    and record.keeps_only_begun(before)
    and record.explains(fates)
    and keeps_falls(before, fates)
    and falls_suit_clock(record, before, fates)
}

pub spec fn Attempt.is_checked(self, record: Record, before: [Fate]) -> Bool {
  is_sound(record, before, @fates)
    and rules_were_broken(record.roster, before, @fates)
    and are_shortages_of(record, before, @fates, @shortages)
}

pub fn Attempt.of(record: Record, before: [Fate], fates: [Fate]) -> Attempt {
  proved require is_sound(record, before, fates)
  claim if succeeds {
    result.fates == fates and are_shortages_of(record, before, fates, result.shortages)
  }

  // No begun shift changes hands, so each that comes back is one that hasn't begun.
  proof begun_shifts_stay(record, before, fates)
  Attempt { fates, shortages: find_shortages(record, before, fates) }
}

// The doctor and the shifts of each breach that's left.
pub fn Attempt.breaches(self, published: Roster) -> Set<(DoctorId, List<ShiftId>)> {
  var found = Set<(DoctorId, List<ShiftId>)>()
  for shortage in @shortages {
    for breach in shortage.breaches {
      found.add((shortage.doctor, shifts_in(published, [breach], shortage.shifts)))
    }
  }

  found
}
