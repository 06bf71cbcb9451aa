// Page tests of where things are drawn, in windows of many sizes, and of tapping them.
import test_tabs { BrowserTab, css, open_tab, wait }
import ./helpers/screen { open_touch_screen, resize }
import ./helpers/steps { follow_hints, play, standing, text_of }

with test_tabs

test "the largest map fits a phone, and is played by tapping" {
  tab = open_touch_screen(size: (360, 740), address: "/?chase=cellars-pun-peg-rag").tab
  expect not tab.overflows_horizontally(css("html"))
  tab.tap(css("[data-word=PAN]"))
  wait(600ms)
  expect standing(tab) == "PAN PEG RAG" and tab.count(css(".ghost-usher")) == 0
  tab.tap("All chases")
  expect not tab.overflows_horizontally(css("[role=tablist]"))
}

test "a letter that's tapped before he has replied leaves his exits as they are" {
  tab = open_touch_screen().tab
  tab.tap("Pike to PEN")
  tab.tap("Mace to BAG")
  wait(1s)
  expect standing(tab) == "PEN BIG TAN" and text_of(tab, ".exit-count") == "2 of 3 exits open"
}

test "whatever is tapped, and whenever, no preview outlasts the finger" {
  set_time_limit(120s)

  pause = each(0ms, 600ms)
  tab = open_touch_screen().tab
  for target in [
    "Mace to BAG", "Pike to PAN", "Mace", "Hint", "Undo", "Type a word", css("[data-word=BAG]"),
    css("[data-word=TAG]"), css("#speaker"),
  ] {
    tab.tap("Pike to PEN")
    wait(pause)
    tab.tap(target)
    wait(1s)
    expect tab.count(css(".ghost-usher")) == 0 and text_of(tab, ".exit-count").ends_with("open")
    if tab.is_enabled("Start over") { tab.tap("Start over") }
  }
}

test "on a tablet, the map holds still when he makes a longer remark" {
  tab = open_tab("/")
  tab.resize(1024, 768)
  play(tab, "PAN")
  before = tab.bounding_box(css(".floor"))
  tab.click("Undo")
  expect text_of(tab, "q") == "One door is all that a gentleman requires."
  expect tab.bounding_box(css(".floor")) == before
}

// The map's place on the stage, and its height, in whole pixels.
fn map_frame(tab: BrowserTab) -> (F64, F64) {
  (map, stage) = (tab.bounding_box(css(".floor")), tab.bounding_box(css(".stage")))
  ((map.y - stage.y).round(), map.height.round())
}

test "at any width, nothing that's said above or below the map moves it or is cut off" {
  set_time_limit(120s)

  tab = open_touch_screen().tab
  tab.resize(each(360, 840, 1060, 1280), 700)
  tab.set_reduced_motion(true)
  frame = map_frame(tab)
  for target in [
    css("[data-word=TAG]"), "Hint", "Pike to PAN", "Undo", "Pike to PEN", "Mace to BEG", "Hint",
    "Mace to BIG", "Mace to BEG", "Start over", "Pike to PAN", "Pike to BAN",
  ] {
    tab.tap(target)
    wait(3s)
    expect map_frame(tab) == frame
    stage = tab.bounding_box(css(".stage"))
    for box in tab.bounding_boxes(css("q, .exits, .caption > *")) {
      expect stage.y < box.y and box.y + box.height < stage.y + stage.height
    }
  }
}

test "each person is drawn standing on the word that he occupies" {
  tab = open_tab("/?chase=library-pad-mat-pin")
  tab.set_reduced_motion(true)
  tab.click("Mace to PAT")
  wait(1s)
  expect standing(tab) == "PAD PAT BIN"
  for (person, word) in [("#usher-pike", "PAD"), ("#usher-mace", "PAT"), ("#speaker", "BIN")] {
    figure = tab.bounding_box(css("{person} .hop"))
    plaque = tab.bounding_box(css("[data-word={word}] .plaque"))
    expect plaque.x < figure.x + figure.width / 2.0 < plaque.x + plaque.width
    expect (figure.y + figure.height - plaque.y).abs() < 8.0
  }
}

fn middle_of(tab: BrowserTab, selector: Str) -> F64 {
  box = tab.bounding_box(css(selector))
  box.x + box.width / 2.0
}

test "he's hauled to the Chair, and sits in it between the ushers, with his captor on the left" {
  (code, captor, other) = each(
    ("cloakroom-pan-big-ban", "#usher-pike", "#usher-mace"),
    ("cellars-him-pin-pan", "#usher-mace", "#usher-pike"),
  )
  tab = open_tab("/?chase={code}")
  tab.set_reduced_motion(true)
  expect not tab.bounding_box(css("#speaker")).overlaps(tab.bounding_box(css(".chair")))
  tab.click(css("#speaker"))

  // The first wait ends during the hauling, and the second once he's seated.
  for pause in [1.5s, 2s] {
    wait(pause)
    chair = tab.bounding_box(css(".chair"))
    expect tab.bounding_box(css("#speaker")).overlaps(chair)
    expect middle_of(tab, captor) < chair.x and chair.x + chair.width < middle_of(tab, other)
  }

  (stage, chamber) = (tab.bounding_box(css(".stage")), tab.bounding_box(css(".chamber")))
  expect stage.x < chamber.x and chamber.x + chamber.width < stage.x + stage.width
  expect stage.y < chamber.y and chamber.y + chamber.height < stage.y + stage.height
  expect chamber.width > stage.width / 2.0
}

test "when he gets away he leaves the stage, and he's back when the turn is undone" {
  tab = open_tab("/")
  tab.set_reduced_motion(true)
  play(tab, "PEN BEG BIG BEG")
  expect not tab.bounding_box(css("#speaker")).overlaps(tab.bounding_box(css(".stage")))
  tab.click("Undo")
  expect tab.bounding_box(css("#speaker")).overlaps(tab.bounding_box(css(".room.speaker")))
}

test "the red carpet runs from end to end of the speaker's own corridors" {
  tab = open_tab("/")

  // BAN is at column 3 of row 3, and its corridors join BAG, BIN, and TAN with PAN.
  ends = [1, 2, 3].map(nth => {
    line = css(":nth-child({nth} of .near) .pile")
    ["x1", "y1", "x2", "y2"].map(name => tab.attribute(line, name) else "").join(" ")
  })

  expect tab.count(css(".near")) == 3
  expect ends == ["170 288 224 382", "278 288 224 382", "116 382 332 382"]
}

test "the order paper's tabs hold still, though one place has more under way than another" {
  tab = open_tab("/?chase=cloakroom-pen-big-tan")
  screen = resize(tab, each((360, 740), (1280, 1000)))
  tab.set_reduced_motion(true)
  play(tab, "PEG")
  tab.click("All chases")
  expect tab.count(css(".other")) == 1 and screen.shows("dialog")
  expect not tab.overflows_horizontally(css("dialog"))
  tabs = tab.bounding_box(css("[role=tablist]"))
  tab.click("Tea Room")
  expect tab.bounding_box(css("[role=tablist]")) == tabs
}

test "clicking about at random never breaks the page" {
  set_time_limit(120s)

  open_tab("/").run_random_steps(60)
}

test "the masthead and a month of six weeks fit, from a phone of 320 pixels up" {
  set_time_limit(120s)

  tab = open_touch_screen().tab
  tab.set_reduced_motion(true)
  tab.tap("Today's chase")
  expect follow_hints(tab) == 6
  for width in [320, 390, 440, 560, 840, 940, 1160] {
    tab.resize(width, 568)
    expect not tab.overflows_horizontally(css("html, .page > header"))
    expect tab.bounding_box("Journal").y == tab.bounding_box("All chases").y
  }

  screen = resize(tab, (320, 568))
  tab.tap("Journal")
  expect tab.count(css(".day .won")) == 2 and not tab.overflows_horizontally(css("dialog, .day"))
  arrow = tab.bounding_box("Previous month")
  for _ in 0..2 { tab.tap("Previous month") }
  expect tab.count(css("[role=row]")) == 7 and tab.bounding_box("Previous month") == arrow
  box = tab.bounding_box(css("dialog"))
  expect box.x >= 0.0 and box.x + box.width <= 320.0 and screen.shows("dialog, .entry")
}
