// A class, a club or an event, with its price and what it does about missed sessions.
import ./calendar { ClockTime, Weekday }
import ./school { TripMinutes }
import ./timetable { SessionCount, Tally, Timetable }

pub type Cents = Int where 0 <= it <= 1_000_000

pub table Kind | label: Str | plural: Str {
  class        | "Class"    | "Classes"
  club         | "Club"     | "Clubs"
  event        | "Event"    | "Events"
}

// The fee is paid whether they turn up or not, and `each_visit` only when they do.
pub data Price { fee: Cents = 0, each_visit: Cents = 0 }

// A weekly session at which a missed one can be made up, within so many weeks after it.
pub data Makeups {
  limit: SessionCount,
  within_weeks: Int where 1 <= it <= 12,
  weekday: Weekday,
  starts: ClockTime,
}

pub data Refunds { limit: SessionCount, each: Cents }

pub type Policy = no_makeups | makeups(Makeups) | refunds(Refunds)

pub data Activity {
  key id: Text,
  name: Text,
  kind: Kind,
  venue: Text,
  about: Text,
  minutes_each_way: TripMinutes,
  timetable: Timetable,
  // How many sessions at the start have to be attended. None of them can be made up.
  compulsory: Size = 0,
  price: Price,
  policy: Policy = :no_makeups,
}
  // Makeups have a weekday of their own, so one can't fall on top of an ordinary session.
  where not (policy is :makeups(makeups) and timetable.weekdays.has(makeups.weekday))

pub fn Activity.makeup_limit(self) -> Int {
  claim match @policy {
    :makeups(makeups) => result == makeups.limit
    :no_makeups | :refunds(_) => result == 0
  }

  if @policy is :makeups(makeups) { makeups.limit } else { 0 }
}

// What a whole course costs the two of them, in cents.
pub data Bill { fee: Cents, visits: u32, refund: Cents }

pub fn Bill.total(self) -> Int {
  claim result + @refund == @fee + @visits

  @fee + @visits - @refund
}

pub fn Activity.bill(self, attended: Tally, missed: Tally) -> Bill {
  claim result.fee == @price.fee and result.visits == attended * @price.each_visit

  // A refund is only for sessions that were missed, and nobody is ever paid to stay away.
  claim 0 <= result.refund <= result.fee
  claim if missed == 0 or @policy is not :refunds(_) { result.refund == 0 }

  // They get all that the policy promises, up to the fee.
  claim if @policy is :refunds(refunds) {
    result.refund == min(min(missed * refunds.each, refunds.limit * refunds.each), @price.fee)
  }

  refund = if @policy is :refunds(refunds) { min(missed, refunds.limit) * refunds.each } else { 0 }
  Bill {
    fee: @price.fee,
    visits: u32(attended * @price.each_visit),
    refund: min(refund, @price.fee),
  }
}
