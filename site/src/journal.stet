// The result of each day that has been caught, and the streaks that they make.
import json { Json }
import time { Date }

pub const first_day = Date { year: 2027, month: 1, day: 1 }

pub type Stars = Int where 1 <= it <= 3
pub type Turns = Int where it >= 1

pub data Result { stars: Stars, turns: Turns, is_on_the_day: Bool }
Result is Json

// One capture in a day's chase, in the form in which it's saved.
pub data Capture { day: Date, earned: Result }
pub Capture is Json { is_saved = true }

pub proof fn reads_back_from_storage(capture: Capture) {
  claim json.try_decode<Capture>(json.encode(capture)) == capture
}

// Whether it has more stars, or as many in no more turns, and is on the day if the other is.
spec fn Result.is_no_worse_than(self, other: Result) -> Bool {
  (@stars > other.stars or (@stars == other.stars and @turns <= other.turns))
    and (@is_on_the_day or not other.is_on_the_day)
}

fn Result.combined_with(self, other: Result) -> Result {
  claim result.is_no_worse_than(self) and result.is_no_worse_than(other)
  claim (result.stars, result.turns) == (@stars, @turns)
    or (result.stars, result.turns) == (other.stars, other.turns)
  claim result.is_on_the_day == (@is_on_the_day or other.is_on_the_day)

  best = if (-other.stars, other.turns) < (-@stars, @turns) { other } else { self }
  Result { ..best, is_on_the_day: @is_on_the_day or other.is_on_the_day }
}

// The days go by their numbers, so that the day before is one less.
pub type Journal { results: Map<Int, Result> }

pub fn Journal.of(captures: [Capture]) -> Journal {
  // No capture is ever lost, in whatever order they come.
  claim every capture in captures {
    result.results.get(capture.day.day_number()) is some(best)
      and best.is_no_worse_than(capture.earned)
  }

  // A day's stars and turns are those of one of its own captures, and so is its being on the day.
  claim every number, best in result.results {
    any capture in captures {
      capture.day.day_number() == number
        and capture.earned.stars == best.stars
        and capture.earned.turns == best.turns
    }
  }

  claim every number: Int {
    result.was_on_the_day(number) == any capture in captures {
      capture.day.day_number() == number and capture.earned.is_on_the_day
    }
  }

  var results = Map<Int, Result>()
  for capture in captures {
    number = capture.day.day_number()
    results[number] = capture.earned.combined_with(results.get(number) else capture.earned)
  }

  Journal { results }
}

// It's none for a day that hasn't been caught, or hasn't come yet.
pub fn Journal.result_of(self, day: Date, today: Date) -> Result? {
  claim result
    == if day.day_number() <= today.day_number() { @results.get(day.day_number()) } else { none }

  if day.day_number() > today.day_number() { return none }
  @results.get(day.day_number())
}

pub fn Journal.days_caught(self, today: Date) -> Size {
  claim result == @results.keys().count(number => number <= today.day_number())

  @results.count((number, _) => number <= today.day_number())
}

spec fn Journal.was_on_the_day(self, number: Int) -> Bool {
  Int.min_value() <= number <= Int.max_value()
    and @results.get(number) is some(best)
    and best.is_on_the_day
}

// Whether the `length` days that end with `last` were each caught on the day.
spec fn Journal.has_run(self, last: Int, length: Int) -> Bool {
  every number in last - length + 1..=last { @was_on_the_day(number) }
}

pub fn Journal.streak(self, today: Date) -> Int {
  spec last = today.day_number() - (if @was_on_the_day(today.day_number()) { 0 } else { 1 })
  claim result >= 0 and @has_run(last, result) and not @was_on_the_day(last - result)

  // Whatever has become of today's chase, it never costs yesterday's run.
  claim not @has_run(today.day_number() - 1, result + 1)

  now: Int = today.day_number()
  @run_ending(if @is_on_the_day(now) { now } else { now - 1 })
}

pub fn Journal.longest_streak(self, today: Date) -> Int {
  claim result >= 0 and any last: Int { last <= today.day_number() and @has_run(last, result) }
  claim every last: Int {
    if last <= today.day_number() { not @has_run(last, result + 1) }
  }

  now: Int = today.day_number()
  var longest = 0
  prove @has_run(now, 0)
  for last, _ in @results {
    invariant every end, _ in @results {
      if not _rest.has(end) and @can_end_a_run(end, now) { not @has_run(end, longest + 1) }
    }

    // Only the last day of a run is counted back from, so no run is walked twice.
    if last == now or (last < now and not @is_on_the_day(last + 1)) {
      longest = max(longest, @run_ending(last))
    }
  }

  prove every last: Int {
    if last <= now { not @has_run(last, longest + 1) }
  } by {
    every_run_ends(self, last, now, longest + 1)
  }

  longest
}

fn Journal.is_on_the_day(self, number: Int) -> Bool {
  @results.get(number) is some(best) and best.is_on_the_day
}

fn Journal.run_ending(self, last: Int) -> Int {
  claim result >= 0 and @has_run(last, result) and not @was_on_the_day(last - result)

  var length = 0
  while @is_on_the_day(last - length) { length += 1 }
  length
}

spec fn Journal.can_end_a_run(self, last: Int, today: Int) -> Bool {
  last == today or (last < today and not @was_on_the_day(last + 1))
}

// A run can be followed to its end, so if none that ends is this long, none is.
proof fn every_run_ends(journal: Journal, last: Int, today: Int, length: Int) {
  require last <= today and length >= 1
  require every end, _ in journal.results {
    if journal.can_end_a_run(end, today) { not journal.has_run(end, length) }
  }

  decreases today - last
  claim not journal.has_run(last, length)

  if not journal.can_end_a_run(last, today) { every_run_ends(journal, last + 1, today, length) }
}
