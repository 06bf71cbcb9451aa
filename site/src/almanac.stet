// The player's own date.
import locale
import time { Date }

pub var today = read_clock()

fn read_clock() -> Date { locale.local_date(Clock.now()) else time.date(Clock.now()) }

// The date at this very moment, which `today` can be a little behind.
pub fn look_again() -> Date {
  @today = read_clock()
  @today
}

// One long sleep would miss a clock that's changed. Every zone's midnight is on a whole minute.
task follow_midnight {
  loop {
    await sleep(1m - Duration.from_ms(Clock.now().ms().floor_mod(60_000)))
    _ = look_again()
  }
}

// A browser holds back the timers of a page that's out of sight.
task look_on_return {
  loop {
    await Window.wait_for(["visibilitychange", "focus"])
    _ = look_again()
  }
}
