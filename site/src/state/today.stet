// The date where the family is. It keeps up if the page is left open overnight.
import locale
import ../rules/calendar { Day }

pub var day = read_clock()

task keep_up {
  loop {
    await sleep(1m)
    @day = read_clock()
  }
}

fn read_clock() -> Day {
  (locale.local_date(Clock.now()) else panic("the clock is outside the calendar")).day_number()
}
