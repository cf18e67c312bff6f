// Reads the requests to replay, whose lines look like these:
//
//   swap T1 ann sat-day bob sun-day
//   favor T2 bob sat-day cat
//   confirm T2
//   now 2027-01-09T09:00
//   cancel T1
import ./lines { BadEntry }
import ./roster { DoctorId, Roster, ShiftId }
import ./roster_file { read_doctor, read_shift, read_time }

// The giver hands a shift to the taker. With no shift in return, the giver owes a favor.
pub data Deal { name: Text, giver: DoctorId, shift: ShiftId, taker: DoctorId, in_return: ShiftId? }

// The deal's shifts, in the order that its line has them.
pub fn Deal.shifts(self) -> List<ShiftId> {
  if @in_return is some(other) { [@shift, other] } else { [@shift] }
}

pub type Action = trade(Deal) | confirm(name: Text) | cancel(name: Text) | set_clock(Moment)
pub data Request { line_number: Int, text: Text, action: Action }

pub fn Action.can_move_shifts(self) -> Bool {
  match self {
    :trade(_) | :cancel(_) => true
    :confirm(_) | :set_clock(_) => false
  }
}

pub fn parse(published: Roster, text: Str) -> List<Request> {
  var requests = List<Request>(), names = Set<Text>()
  var now: Moment? = none
  lines.each_entry(text, (line_number, words) => {
    action = read_action(published, words)
    match action {
      :trade(deal) => {
        if names.has(deal.name) {
          fail BadEntry { problem: "there's already a trade named {deal.name}" }
        }

        names.add(deal.name)
      }
      :confirm(name) | :cancel(name) => if not names.has(name) {
        fail BadEntry { problem: "no earlier line has a trade named {name}" }
      }
      :set_clock(moment) => {
        if now is some(last) and moment < last {
          fail BadEntry { problem: "{words[1]} is earlier than the last `now`" }
        }

        now = moment
      }
    }

    requests.push(Request { line_number, text: words.join(" "), action })
  })

  requests
}

fn read_action(published: Roster, words: [Str]) -> Action {
  match words {
    ["swap", name, giver, shift, taker, in_return] => :trade(Deal {
      ..read_favor(published, name, giver, shift, taker),
      in_return: read_shift(published, in_return),
    })
    ["favor", name, giver, shift, taker] => :trade(read_favor(published, name, giver, shift, taker))
    ["confirm", name] => :confirm(name)
    ["cancel", name] => :cancel(name)
    ["now", time] => :set_clock(read_time(time).moment)
    else => fail BadEntry {
      problem: "expected `swap TRADE DOCTOR SHIFT DOCTOR SHIFT`, `favor TRADE DOCTOR SHIFT DOCTOR`"
        + ", `confirm TRADE`, `cancel TRADE` or `now TIME`",
    }
  }
}

fn read_favor(published: Roster, name: Str, giver: Str, shift: Str, taker: Str) -> Deal {
  Deal {
    name,
    giver: read_doctor(published, giver),
    shift: read_shift(published, shift),
    taker: read_doctor(published, taker),
    in_return: none,
  }
}
