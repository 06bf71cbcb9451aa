// Page tests in all five places. After every step, what the page shows is compared with what the
// referee says that it should.
import random
import test_tabs { BrowserTab, css, open_tab, wait }
import /site/src/order_paper { listings }
import /site/src/palace { Place }
import ./helpers/referee { Referee, Stand }
import ./helpers/steps { click_word, standing, text_of, type_words, words_of }

with test_tabs

// A chase as the referee follows it. `stands` has the start, and then the end of each turn.
data Game {
  tab: BrowserTab,
  referee: Referee,
  stands: List<Stand>,
  dare: Int?,
  is_mace_selected: Bool = false,
  has_had_hint: Bool = false,
}

fn Game.new(place: Place, take referee: Referee, start: Stand, dare: Int? = none) -> Game {
  words = referee.words_of(start).replace(" ", "-")
  number = if dare is some(turns) { "&turns={turns}" } else { "" }
  tab = open_tab("/?chase={place.name}-{words}{number}")
  game = Game { tab, referee, stands: [start], dare }
  game.check()
  game
}

fn Game.now(self) -> Stand { @stands[@played()] }

fn Game.played(self) -> Int { @stands.size - 1 }

fn Game.par(self) -> Int { @referee.par(@stands[0]) }

fn Game.limit(self) -> Int { @dare else (@par() + 2) }

fn Game.is_won(self) -> Bool { @referee.par(@now()) == 0 }

fn Game.is_over(self) -> Bool { @is_won() or @played() == @limit() }

fn Game.last_chance(self) -> Int {
  List
      .filled_by(@stands.size, played => played)
      .last_where(played => played + @referee.par(@stands[played]) <= @limit())
    else panic("the start can be won")
}

fn counted(count: Int, noun: Str) -> Text { "{count} {noun}{if count == 1 { "" } else { "s" }}" }

fn Game.check(self) {
  now = @now()
  expect standing(@tab) == @referee.words_of(now)
  expect text_of(@tab, ".promise, .turns-left")
    == "Catch him within {counted(@limit(), "turn")}. It can be done in {@par()}. | {counted(@limit() - @played(), "turn")} left"
  if not @is_won() { @check_exits(now, "open") }
  @check_moves()
  @check_hansard()
  @check_verdict()
}

fn Game.check_exits(self, stand: Stand, tense: Str) {
  (exits, open) = (@referee.near[stand.speaker], @referee.open_exits(stand))
  expect words_of(@tab, ".open") == @referee.words_at(open)
  expect words_of(@tab, ".shut") == @referee.words_at(exits.filter(exit => not open.has(exit)))
  expect text_of(@tab, ".exit-count") == "{open.size} of {counted(exits.size, "exit")} {tense}"
}

// A word that both can reach has the color of the selected one.
fn Game.check_moves(self) {
  now = @now()
  moves = if @is_over() { List<Stand>() } else { @referee.moves(now) }
  pikes = moves.map(it => it.pike).filter(to => to != now.pike)
  maces = moves.map(it => it.mace).filter(to => to != now.mace)
  expect words_of(@tab, ".reachable.pike")
    == @referee.words_at(pikes.filter(to => not (@is_mace_selected and maces.has(to))))
  expect words_of(@tab, ".reachable.mace")
    == @referee.words_at(maces.filter(to => @is_mace_selected or not pikes.has(to)))
  expect @tab.count(css(".choice")) == moves.size
}

fn Game.check_hansard(self) {
  var lines = List<Text>()
  for turn in 0..@played() {
    (from, to) = (@stands[turn], @stands[turn + 1])
    (usher, word) = @referee.order(from, to)
    lines.push("{usher} to {word}")
    if @referee.par(to) == 0 {
      lines.push("Caught!")
    } else {
      lines.push(
        if to.speaker == from.speaker {
          "He stays put"
        } else {
          "He flees to {@referee.words[to.speaker]}"
        }
      )
      lines.push(counted(@referee.open_exits(to).size, "exit"))
    }

    if @is_over() and @referee.par(to) >= @referee.par(from) {
      lines.push("There was a quicker move here.")
    }
  }

  expect @tab.texts(css(".order, .reply, .open-exits, .slip")).filter(it => not it.is_empty())
    == lines
}

fn Game.check_verdict(self) {
  var lines = List<Text>()
  if @is_won() {
    lines.push("Dragged to the Chair!")
    lines.push(
      "You caught him on {@referee.words[@now().speaker]} in {counted(@played(), "turn")}."
    )
    lines.push("Caught in time")
    if @played() == @par() { lines.push("In the fewest turns") }
    if not @has_had_hint { lines.push("Without a hint") }
  } else if @is_over() {
    lines.push("He got away!")
    lines.push(
      "Your turns are up, and the House has no Speaker. You could still have caught him from turn {@last_chance() + 1}."
    )
  }

  expect @tab.texts(css(".verdict h3, .verdict p, .earned .honor")) == lines
}

// The three ways to give an order.
type Means = map | card | field

// `moved` is where everyone stands after the usher's move.
fn Game.play(edit self, moved: Stand, means: Means) {
  (usher, word) = @referee.order(@now(), moved)
  if means != :card { @tab.click(usher) }
  match means {
    :map => {
      @tab.hover(css(".room[data-word={word}]"))
      @check_exits(moved, "left")
      click_word(@tab, word)
    }
    :card => @tab.click("{usher} to {word}")
    :field => type_words(@tab, word.lower_ascii())
  }

  @is_mace_selected = usher == "Mace"
  @stands.push(@referee.reply(moved))
  @tab.hover(css("h1"))
  wait(if @is_won() { 3s } else { 600ms })
  @check()
}

// The moves that are allowed now, from the best to the worst.
fn Game.ranked_moves(self) -> List<Stand> {
  @referee.moves(@now()).sorted_by(moved => @referee.lasts(moved))
}

fn Game.play_best(edit self) { @play(@ranked_moves()[0], Means.all[@played() % 3]) }

fn Game.play_worst(edit self) {
  @play(@ranked_moves().reversed()[0], Means.all[@played() % 3])
}

fn Game.rewind(edit self, button: Str, kept: Int) {
  @tab.click(button)
  @stands.truncate(kept + 1)
  @check()
}

fn Game.reload(edit self) {
  @tab.reload()
  @is_mace_selected = false
  @check()
}

fn hardest_game(place: Place, dare: Int? = none) -> Game {
  referee = Referee(place)
  setup =
    listings.last_where(it => it.setup.place == place)?.setup else panic("each place has chases")
  start = referee.stand_of("{setup.pike} {setup.mace} {setup.speaker}")
  Game(place, referee, start, dare: dare)
}

test "each place's hardest chase is lost by bad play, and then won from the last chance" {
  set_time_limit(180s)

  var game = hardest_game(each(Place.all))
  game.play_best()
  game.play_best()
  while not game.is_over() { game.play_worst() }
  expect game.tab.is_visible("He got away!") and game.tab.count(css(".slip")) >= 3
  game.reload()

  game.rewind("Go back to turn {game.last_chance() + 1}", game.last_chance())
  while not game.is_over() { game.play_best() }
  expect game.tab.is_visible("Dragged to the Chair!")
  game.reload()
}

test "the longest dare in the largest place is lost on turn 30, and then won on that very turn" {
  set_time_limit(240s)

  var game = hardest_game(:cellars, dare: 30)
  while not game.is_over() { game.play_worst() }
  expect game.played() == 30 and game.tab.is_visible("He got away!")
  game.reload()

  game.rewind("Go back to turn {game.last_chance() + 1}", game.last_chance())
  while not game.is_over() { game.play_best() }
  expect game.played() == 30 and game.tab.is_visible("Dragged to the Chair!")
  game.reload()
}

// The referee takes any of the best moves for a hint, and the test then follows it.
fn Game.follow_hint(edit self) {
  @tab.click("Hint")
  if @last_chance() < @played() {
    expect text_of(@tab, ".caption .refusal") == "He can't be caught in time from here."
    @rewind("Go back to turn {@last_chance() + 1}", @last_chance())
    return
  }

  @has_had_hint = true
  whisper = text_of(@tab, ".caption p")
  hinted = @referee.moves(@now()).first_where(moved => {
    (usher, word) = @referee.order(@now(), moved)
    whisper == "The Clerk whispers: send {usher} to {word}."
  }) else panic("no move that's allowed matches: {whisper}")

  expect @referee.lasts(hinted) == @referee.par(@now()) - 1
  (usher, word) = @referee.order(@now(), hinted)
  expect words_of(@tab, ".room:has(.hint-ring)") == word
  expect text_of(@tab, ".usher.selected .name") == usher
  @play(hinted, :map)
}

type Step = best_move | any_move | hint | select | undo | start_over | start_over_and_undo | reload

// Moves come up most often, so that some chases reach their end.
const step_mix: List<Step> = [
  :best_move, :best_move, :best_move, :any_move, :any_move, :any_move, :any_move, :any_move, :hint,
  :hint, :select, :undo, :start_over, :start_over_and_undo, :reload,
]

fn Game.take_step(edit self, step: Step, edit rng: random.Rng) {
  match step {
    :reload => @reload()
    :start_over if @played() > 0 => {
      @has_had_hint = false
      @rewind("Start over", 0)
    }
    :start_over_and_undo if @played() > 0 => {
      @tab.click("Start over")
      @rewind("Undo", @played())
    }
    :undo if @played() > 0 => @rewind("Undo", @played() - 1)
    _ if @is_over() => @rewind("Undo", @played() - 1)
    :best_move => @play_best()
    :hint => @follow_hint()
    :select => {
      @is_mace_selected = not @is_mace_selected
      @tab.press(if @is_mace_selected { "2" } else { "1" })
      @check()
    }
    else => {
      moves = @referee.moves(@now())
      @play(moves[rng.below(moves.size)], Means.all[rng.below(3)])
    }
  }
}

// A run takes about six seconds in Chromium, so there are three for each place.
test "from a random start, and after random steps, the page agrees with the referee" {
  set_time_limit(120s)

  place = each(Place.all)
  var rng = random.stream(each(0..3), Int(place))
  referee = Referee(place)
  start = rng.choice(referee.starts()) else panic("every place has starts")
  var game = Game(place, referee, start)
  for step in rng.sample(step_mix, step_mix.size) { game.take_step(step, edit rng) }
}

test "with a dare that's tighter or looser than the usual limit, the page agrees with the referee" {
  set_time_limit(120s)

  (place, spare) =
    each((Place.cloakroom, 0), (Place.tearoom, 1), (Place.library, 0), (Place.terrace, 5))
  var rng = random.stream(3, Int(place))
  referee = Referee(place)
  start = rng.choice(referee.starts()) else panic("every place has starts")
  dare = referee.par(start) + spare
  var game = Game(place, referee, start, dare: dare)
  for step in rng.sample(step_mix, step_mix.size) { game.take_step(step, edit rng) }
}
