// The Journal: a month of days with their results, from which a day's chase is chosen.
import icons { Icon }
import locale
import time { Date }
import widgets/dialog
import /site/src/almanac
import /site/src/ballot { place_of }
import /site/src/choices
import /site/src/daily { days_among }
import /site/src/game
import /site/src/journal { Result, first_day }
import /site/src/palace { Place }
import /site/src/results
import ./heading { DialogHeading }
import ./shelf_watch { watch_shelf }
import ./stars { Stars }

pub view Calendar(on.close) {
  var wanted = almanac.today

  // The focus follows the day that's picked out, except from the months' arrows.
  var is_in_days = true

  // The day that's picked out. The clock can go back while the Journal is open.
  live picked = max(first_day, min(@wanted, almanac.today))
  live month = @picked.year_month()
  live weeks = weeks_of(@month, locale.first_weekday())
  live has_earlier = @month != first_day.year_month()
  live has_later = @month.last_day() < almanac.today

  live shelf = watch_shelf(Place.all, game.chase.solution)
  live under_way =
    days_among(@month.first_day().through(min(@month.last_day(), almanac.today)), @shelf.under_way)

  fn pick(day: Date) {
    @wanted = min(day, almanac.today)
    @is_in_days = true
  }

  fn turn_by(months: Int) {
    pick(@picked.plus_months(months) else return)
    @is_in_days = false
  }

  fn choose(day: Date) {
    choices.begin_day(day)
    on.close()
  }

  fn hear_key(event: KeyEvent) {
    if event.ctrl or event.alt or event.meta { return }
    day = day_for_key(event.key, @picked) else return
    event.prevent_default()
    pick(day)
  }

  <dialog.Dialog class="journal" aria-label="The Journal" on.close={on.close()}>
    <DialogHeading title="The Journal" on.close={on.close()}/>
    <dl class="totals">
      <div><dt>"Streak"</dt><dd>{results.streak}</dd></div>
      <div><dt>"Longest streak"</dt><dd>{results.journal.longest_streak(almanac.today)}</dd></div>
      <div><dt>"Days caught"</dt><dd>{results.journal.days_caught(almanac.today)}</dd></div>
    </dl>
    <div class="months">
      <button
        class="ghost icon"
        aria-label="Previous month"
        aria-disabled={not @has_earlier}
        on.click={if @has_earlier { turn_by(-1) }}
      >
        <Icon name={icons.chevron_left}/>
      </button>
      <h3 id="month" aria-live="polite">{locale.date(@picked, :month_and_year)}</h3>
      <button
        class="ghost icon"
        aria-label="Next month"
        aria-disabled={not @has_later}
        on.click={if @has_later { turn_by(1) }}
      >
        <Icon name={icons.chevron_right}/>
      </button>
    </div>
    <div class="days" role="grid" aria-labelledby="month" on.keydown={hear_key(event)}>
      <div role="row">
        for column in 0..7 {
          weekday = (locale.first_weekday() - 1 + column) % 7 + 1
          <span role="columnheader" aria-label={locale.weekday_name(weekday)}>
            {locale.weekday_name(weekday, short: true)}
          </span>
        }
      </div>
      for row, week in @weeks key row {
        <div role="row">
          for column, cell in week key column {
            <div role="gridcell" aria-selected={cell == @picked}>
              if cell is some(day) {
                <Day
                  key={day}
                  day={day}
                  is_under_way={@under_way.has(day)}
                  is_picked={day == @picked}
                  autofocus={day == @picked and @is_in_days}
                  on.pick={pick(day)}
                  on.choose={choose(day)}
                />
              }
            </div>
          }
        </div>
      }
    </div>
    <p class="marks" aria-hidden="true">
      <span><Icon name={icons.check}/>"On the day"</span>
      <span><Icon name={icons.clock}/>"Late"</span>
      <span><Icon name={icons.play}/>"Under way"</span>
    </p>
    if @picked <= almanac.today {
      <div class="entry">
        <p>
          <b>{heading_of(@picked)}</b>
          <span>
            {describe(results.journal.result_of(@picked, almanac.today), @under_way.has(@picked))}
          </span>
        </p>
        <button class="primary" on.click={choose(@picked)}>
          "Play" <span class="sr-only">" {locale.date(@picked, :month_and_day)}"</span>
        </button>
      </div>
    }
  </dialog.Dialog>
}

// Only the day that's picked out is in the tab order, and the arrow keys reach the rest.
view Day(day: Date, is_under_way: Bool, is_picked: Bool, on.pick, on.choose, ...button) {
  best = results.journal.result_of(day, almanac.today)
  has_come = day <= almanac.today

  <button
    class="plain day"
    class.caught={best is not none}
    aria-label={
      if has_come { "{heading_of(day)}. {describe(best, is_under_way)}" } else { locale.date(day) }
    }
    aria-current={if day == almanac.today { some("date") } else { none }}
    tabindex={if is_picked { 0 } else { -1 }}
    disabled={not has_come}
    on.click={on.pick()}
    on.keydown.enter.prevent={on.choose()}
    ...
  >
    <span class="date">{day.day}</span>
    if is_under_way { <span class="under-way"><Icon name={icons.play}/></span> }
    if best is some(earned) {
      if earned.is_on_the_day {
        <span class="on-the-day"><Icon name={icons.check}/></span>
      } else {
        <span class="late"><Icon name={icons.clock}/></span>
      }
      <Stars class="stars" won={earned.stars}/>
    }
  </button>
}

fn heading_of(day: Date) -> Text { "{locale.date(day)}: the {place_of(day).title}" }

fn describe(best: Result?, is_under_way: Bool) -> Text {
  earned = best else return if is_under_way { "Under way." } else { "Not caught." }
  again = if is_under_way { " Under way again." } else { "" }
  timing = if earned.is_on_the_day { "on the day" } else { "late" }
  "{earned.stars.with_noun("star", "stars")} in {earned.turns.with_noun("turn", "turns")}, {timing}.{again}"
}

fn day_for_key(key: Str, from: Date) -> Date? {
  match key {
    "ArrowLeft" => from.plus_days(-1)
    "ArrowRight" => from.plus_days(1)
    "ArrowUp" => from.plus_days(-7)
    "ArrowDown" => from.plus_days(7)
    "PageUp" => from.plus_months(-1)
    "PageDown" => from.plus_months(1)
    "Home" => from.year_month().first_day()
    "End" => from.year_month().last_day()
    else => none
  }
}

// The month's days in rows of seven, with none before the first and after the last.
fn weeks_of(month: time.YearMonth, first_weekday: Int) -> List<List<Date?>> {
  blanks = (month.first_day().weekday() - first_weekday).floor_mod(7)
  List.filled_by((blanks + month.last_day().day).ceil_div(7), row => {
    List.filled_by(7, column => Date.of(month.year, month.month, row * 7 + column - blanks + 1))
  })
}
