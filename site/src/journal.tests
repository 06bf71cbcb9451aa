// The Journal is compared with a plain model, which works from the captures and their dates.
import time { Date }

// These twelve days run over the end of a year.
type Offset = Int where 0 <= it < 12
type FewTurns = Int where 4 <= it <= 6

fn date_at(offset: Int) -> Date {
  Date { year: 2027, month: 12, day: 26 }.plus_days(offset) else panic("it's in range")
}

fn capture_at(offset: Int, stars: Stars, turns: Turns, is_on_the_day: Bool) -> Capture {
  Capture { day: date_at(offset), earned: Result { stars, turns, is_on_the_day } }
}

// A letter for each day up to today: D if it was caught on the day, L if late, and else a space.
fn diary(captures: [Capture], today: Offset) -> Text {
  List
    .filled_by(today + 1, offset => {
      own = captures.filter(it => it.day == date_at(offset))
      if own.is_empty() { " " } else if own.any(it => it.earned.is_on_the_day) { "D" } else { "L" }
    })
    .join("")
}

test "results, streaks and days caught match a plain model" (
  plays: List<(Offset, Stars, FewTurns, Bool)>,
  now: Offset,
) {
  captures = plays.map(
    ((offset, stars, turns, is_on_the_day)) => capture_at(offset, stars, turns, is_on_the_day)
  )
  (journal, today, letters) = (Journal.of(captures), date_at(now), diary(captures, now))
  runs = (if letters.ends_with("D") { letters[..] } else { letters[..now] }).replace("L", " ")
    .split(' ')
    .list()
    .map(run => Int(run.size))
  expect runs.last() == journal.streak(today)
  expect runs.max() == journal.longest_streak(today)
  expect journal.days_caught(today) == letters.replace(" ", "").size
  for offset in 0..12 {
    own = captures.filter(it => it.day == date_at(offset) and offset <= now).map(it => it.earned)
    most_stars = own.map(it => it.stars).max()
    fewest_turns = own.filter(it => most_stars == it.stars).map(it => it.turns).min()
    shown = journal.result_of(date_at(offset), today)
    expect shown?.stars == most_stars and shown?.turns == fewest_turns
    expect (shown?.is_on_the_day else false) == own.any(it => it.is_on_the_day)
  }
}

test "a streak lasts through the next day, and a late capture doesn't mend it" {
  journal = Journal.of(
    [(7, true), (4, true), (5, true), (6, true), (8, false), (9, true)].map(
      ((offset, is_on_the_day)) => capture_at(offset, 3, 4, is_on_the_day)
    )
  )
  days = List.filled_by(9, offset => date_at(offset + 3))
  expect days.map(today => journal.streak(today)) == [0, 1, 2, 3, 4, 4, 1, 1, 0]
  expect days.map(today => journal.longest_streak(today)) == [0, 1, 2, 3, 4, 4, 4, 4, 4]
  expect days.map(today => journal.days_caught(today)) == [0, 1, 2, 3, 4, 5, 6, 6, 6]
}

test "more stars beat fewer turns, and being on the day stays whichever is best" {
  captures: List<Capture> = [
    capture_at(0, 1, 4, true), capture_at(0, 2, 6, false), capture_at(0, 2, 5, false),
  ]
  for order in [captures, captures.reversed()] {
    expect Journal.of(order).result_of(date_at(0), date_at(0))
      == Result { stars: 2, turns: 5, is_on_the_day: true }
  }
}
