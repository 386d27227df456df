// Compares the rules with a slow, plain model, over the real catalogue and generated families. The
// model walks the roster stint by stint, looks at every minute, and tries every set of makeups.
import ./catalogue
import ../rules/activity { Activity }
import ../rules/calendar { Weekday }
import ../rules/enrolment { enrol }
import ../rules/family { Family }
import ../rules/helpers { day }
import ../rules/roster { Flights, Pattern, Roster, Stint }
import ../rules/school { Hours, School }

// These weeks hold the Easter holidays of 2027, which are the model's only ones.
const first_holiday = 20920
const last_holiday = 20933

expect (first_holiday, last_holiday) == (day("04-12"), day("04-25"))

type Few = Int where 0 <= it <= 20

// The stint with this number is given away if `length` is 0.
data Trade { number: Int where 0 <= it <= 8, shift: Int where -20 <= it <= 20, length: Few }

data Sample {
  offset: Few,
  away: Int where 1 <= it <= 15,
  home: Int where 4 <= it <= 15,
  flights: Flights,
  trades: [Trade; 2],
  hours: Hours,
  school_trip: Few,
  extra_minutes: Few,
}

fn Sample.usual_out(self, number: Int) -> Int { day("01-15") + @offset + number * (@away + @home) }

fn Sample.family(self) -> Family {
  pattern = Pattern { first_flight: @usual_out(12), days_away: @away, days_home: @home }
  var roster = Roster { pattern, flights: @flights }
  for trade in @trades {
    out = @usual_out(trade.number) + trade.shift
    roster.swap(
      @usual_out(trade.number),
      some(
        if trade.length == 0 {
          :given_away
        } else {
          :moved(Stint { out, back: out + trade.length })
        }
      ),
    )
  }

  week = Map.of(Weekday.all[..5], weekday => (weekday, @hours))
  Family {
    roster,
    school: School { week, minutes_each_way: @school_trip },
    extra_minutes: @extra_minutes,
  }
}

// Whether each minute of the first half of 2027 is taken, for either of them.
type Diary { taken: List<Bool> }

fn Diary.fill(edit self, from: Int, to: Int) {
  for minute in from - day("01-01") * 1440..to - day("01-01") * 1440 {
    if 0 <= minute < @taken.size { @taken[minute] = true }
  }
}

fn Sample.diary(self) -> Diary {
  var diary = Diary { taken: List.filled(181 * 1440, false) }
  for number in -5..40 {
    var out = @usual_out(number), back = out + @away
    if @trades.last_where(trade => trade.number == number) is some(trade) {
      if trade.length == 0 { continue }
      out += trade.shift
      back = out + trade.length
    }

    leaves = out * 1440 + @flights.takes_off - @flights.minutes_before
    diary.fill(leaves, back * 1440 + @flights.lands + @flights.minutes_after)
    for rest in 1..=@flights.recovery_days { diary.fill(back * 1440, (back + rest + 1) * 1440) }
  }

  for monday in day("02-01")..day("07-01") by 7 {
    if first_holiday <= monday <= last_holiday { continue }
    for date in monday..monday + 5 {
      diary.fill(
        date * 1440 + @hours.starts - @school_trip,
        date * 1440 + @hours.ends + @school_trip,
      )
    }
  }

  diary
}

fn Diary.is_free(self, start: Int, activity: Activity, extra_minutes: Int) -> Bool {
  trip = activity.minutes_each_way + extra_minutes
  from = start - day("01-01") * 1440
  not @taken[from - trip..from + activity.timetable.minutes + trip].has(true)
}

// The most missed days that can each be given a makeup day of their own.
fn most_made_up(missed: [Int], offered: [Int], within_days: Int, limit: Int) -> Int {
  if missed.is_empty() or limit == 0 { return 0 }
  var most = most_made_up(missed[1..], offered, within_days, limit)
  for makeup in offered {
    if missed[0] < makeup <= missed[0] + within_days {
      others = offered.filter(other => other != makeup)
      most = max(most, 1 + most_made_up(missed[1..], others, within_days, limit - 1))
    }
  }

  most
}

fn model_makeups(activity: Activity, missed: [Int], diary: Diary, extra_minutes: Int) -> Int {
  :makeups(makeups) = activity.policy else return 0
  var offered = List<Int>()
  for date in day("02-01") + Int(makeups.weekday)..day("06-30") by 7 {
    if activity.timetable.has_term_breaks and first_holiday <= date <= last_holiday { continue }
    if diary.is_free(date * 1440 + makeups.starts, activity, extra_minutes) { offered.push(date) }
  }

  most_made_up(missed, offered, 7 * makeups.within_weeks, makeups.limit)
}

test "every activity has the sessions and the cost that the model gives" (sample: Sample) {
  set_time_limit(120s)
  (family, diary) = (sample.family(), sample.diary())
  for activity in catalogue.activities {
    start = activity.timetable.start_days(day("02-10"), day("04-30"))[0]
    enrolment = enrol(activity, family, start)

    var attended = 0, missed = List<Int>(), is_turned_away = false
    for i, session in enrolment.sessions {
      can_go = diary.is_free(session.time.start, activity, sample.extra_minutes)
      expect can_go == (session.obstacle is none)
      if can_go {
        attended += 1
      } else if i < activity.compulsory {
        is_turned_away = true
      } else {
        missed.push(session.time.start / 1440)
      }
    }

    attended += model_makeups(activity, missed, diary, sample.extra_minutes)
    expect enrolment.shared() == attended
    expect enrolment.is_possible() == (attended > 0 and not is_turned_away)

    var cost = activity.price.fee + attended * activity.price.each_visit
    if activity.policy is :refunds(refunds) {
      cost -= refunds.each * min(refunds.limit, activity.timetable.sessions - attended)
    }

    expect enrolment.bill.total() == cost
  }
}
