// The date and time where the family is. The date keeps up if the page is left open overnight.
import locale
import ../rules/calendar { Day, Minute, day_of }

pub var day: Day = day_of(now())

task keep_up {
  loop {
    await sleep(1m)
    @day = day_of(now())
  }
}

pub fn now() -> Minute {
  moment = Clock.now()
  offset = locale.utc_offset(moment) else panic("the browser knows its own time zone")
  (moment + offset).ms().floor_div(60_000)
}
