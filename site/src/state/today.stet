// The date and time where the family is. Both keep up while the page is open.
import locale
import ../rules/calendar { Day, Minute, day_of }

pub var minute: Minute = now()
pub live day: Day = day_of(@minute)

// It wakes as each minute begins, so that a preview knows just which sessions have started.
task keep_up {
  loop {
    await sleep(1m - Duration.from_ms(Clock.now().ms().floor_mod(60_000)))
    catch_up()
  }
}

pub fn catch_up() { @minute = now() }

pub fn now() -> Minute {
  moment = Clock.now()
  offset = locale.utc_offset(moment) else panic("the browser knows its own time zone")
  (moment + offset).ms().floor_div(60_000)
}
