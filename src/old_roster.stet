// The older Python roster, which cancels by swapping back. old_roster.py answers the port.
import glue
import ./position { Favors, Position }
import ./requests { Action }
import ./rest_rules { Duty }
import ./roster { Doctor, DoctorId, Roster }

pub foreign type OldRoster

pub data Post { duty: Duty, grade: Text, doctor: Text }

// Doctors are given by their positions in the list that the roster was opened with.
pub data Owed { debtor: u32, creditor: u32, count: Count }
pub type Count = Int where it >= 1

pub port OldRosters {
  OldRoster.open(doctors: [Doctor], posts: [Post]) -> OldRoster fails glue.LibraryError

  // These return the reason if the request is refused.
  OldRoster.trade(
    edit self,
    name: Str,
    giver: Str,
    shift: Str,
    taker: Str,
    in_return: Text?,
  ) -> Text? fails glue.LibraryError

  OldRoster.cancel(edit self, name: Str) -> Text? fails glue.LibraryError

  OldRoster.holders(self) readonly -> List<u32> fails glue.LibraryError
  OldRoster.favors(self) readonly -> List<Owed> fails glue.LibraryError
}

pub fn start(published: Roster) -> OldRoster {
  posts = published.shifts.map(shift => Post {
    duty: Duty.of(shift),
    grade: shift.grade,
    doctor: published.doctors[shift.rostered].name,
  })

  OldRoster.open(published.doctors, posts)
}

// The old roster isn't asked about confirmations or the time, since it knows nothing of them.
pub type OldAnswer = accepted | refused(reason: Text) | not_asked

pub fn OldRoster.apply(edit self, published: Roster, action: Action) -> OldAnswer {
  refusal = match action {
    :trade(deal) => @trade(
      deal.name,
      published.doctors[deal.giver].name,
      published.shifts[deal.shift].name,
      published.doctors[deal.taker].name,
      deal.in_return.map(shift => published.shifts[shift].name),
    )
    :cancel(name) => @cancel(name)
    :confirm(_) | :set_clock(_) => return :not_asked
  }

  if refusal is some(reason) { :refused(reason) } else { :accepted }
}

// Python's answer doesn't fit the roster that it was given.
pub data WrongAnswer {}

pub fn OldRoster.position(self, published: Roster) -> Position {
  holders = @holders().map(index => doctor_at(published, index))
  if holders.size != published.shifts.size { fail WrongAnswer {} }
  for index, shift in published.shifts {
    if published.doctors[holders[index]].grade != shift.grade { fail WrongAnswer {} }
  }

  var favors = Favors.new()
  for owed in @favors() {
    favors.add(doctor_at(published, owed.debtor), doctor_at(published, owed.creditor), owed.count)
  }

  Position { holders, favors }
}

fn doctor_at(published: Roster, index: u32) -> DoctorId {
  if index >= published.doctors.size { fail WrongAnswer {} }
  DoctorId(index)
}
