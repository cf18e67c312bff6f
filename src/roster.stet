// The roster as it was published, before any trade.
import time

pub type DoctorId = index of Roster.doctors
pub type ShiftId = index of Roster.shifts

pub data Doctor { name: Text, grade: Text }

// The offset from UTC, in minutes, is kept because a weekend begins at local midnight.
pub data Time { moment: Moment, offset: time.Offset }

pub data Shift { name: Text, grade: Text, starts: Time, ends: Time, rostered: DoctorId }

// Until the time is known, no shift has begun.
pub fn Shift.has_begun(self, now: Moment?) -> Bool {
  now is some(moment) and @starts.moment <= moment
}

pub type Roster { pub readonly doctors: List<Doctor> = [], pub readonly shifts: List<Shift> = [] }
  claim every shift in @shifts { is_qualified(@doctors, shift.rostered, shift) }

pub spec fn is_qualified(doctors: [Doctor], doctor: DoctorId, shift: Shift) -> Bool {
  Int(doctor) < doctors.size and doctors[Int(doctor)].grade == shift.grade
}

pub spec fn is_begun(published: Roster, now: Moment?, shift: Int) -> Bool {
  0 <= shift < published.shifts.size
    and now is some(moment)
    and published.shifts[shift].starts.moment <= moment
}

// No shift that has begun has changed its doctor.
pub spec fn keeps_begun(
  published: Roster,
  now: Moment?,
  before: [DoctorId],
  after: [DoctorId],
) -> Bool {
  before.size == after.size and every shift, holder in after {
    if is_begun(published, now, shift) { holder == before[shift] }
  }
}

// Every shift has exactly one doctor, who has the grade that it requires.
pub spec fn is_staffed(published: Roster, holders: [DoctorId]) -> Bool {
  holders.size == published.shifts.size
    and every at, shift in published.shifts { is_qualified(published.doctors, holders[at], shift) }
}

pub data WrongGrade {}

pub fn Roster.new() -> Roster { Roster {} }

pub fn Roster.add_doctor(edit self, take doctor: Doctor) { @doctors.push(doctor) }

pub fn Roster.add_shift(edit self, take shift: Shift) {
  if @doctors[shift.rostered].grade != shift.grade { fail WrongGrade {} }
  @shifts.push(shift)
}

pub fn Roster.doctor_named(self, name: Str) -> DoctorId? {
  DoctorId(try @doctors.find_where(doctor => doctor.name == name))
}

pub fn Roster.shift_named(self, name: Str) -> ShiftId? {
  ShiftId(try @shifts.find_where(shift => shift.name == name))
}

// The doctor who was first rostered for each shift.
pub fn Roster.holders(self) -> List<DoctorId> { @shifts.map(shift => shift.rostered) }

pub spec fn are_shifts_of(doctor: DoctorId, holders: [DoctorId], shifts: [ShiftId]) -> Bool {
  every shift: ShiftId { shifts.has(shift) == (holders.get(Int(shift)) == doctor) }
}

pub fn shifts_of(doctor: DoctorId, holders: [DoctorId]) -> List<ShiftId> {
  claim are_shifts_of(doctor, holders, result)

  var shifts = List<ShiftId>()
  for shift, holder in holders {
    if holder == doctor { shifts.push(ShiftId(shift)) }
  }

  shifts
}
