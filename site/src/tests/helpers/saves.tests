// What another visit, or an older page, might have left in the browser. The text is put together
// here, and not by the page's own types, so that a change to those can't change the tests too.
import json
import test_tabs { BrowserTab }

pub const bookmark_key = "reluctant-speaker.bookmark"

pub fn kept_key(code: Str) -> Text { "reluctant-speaker.chase.{code}" }

// `order` is such as "Pike to PAN". What's none is left out of the text, as an older page left it.
pub data Saved {
  code: Text,
  title: Text = "Mine",
  order: Text? = none,
  has_had_hint: Bool? = none,
  day: Text? = none,
  dare: Int? = none,
}

pub fn Saved.bookmark_text(self) -> Text {
  var fields: List<Text> = [field("title", json.encode(@title)), field("code", json.encode(@code))]
  if @order is some(order) {
    (usher, some(word)) = order.cut_text(" to ") else panic("{order} isn't an order")
    fields.push(field("orders", json.fill(`[{"usher":?,"word":?}]`, usher.lower_ascii(), word)))
  }

  if @has_had_hint is some(has_had_hint) { fields.push(field("has_had_hint", "{has_had_hint}")) }
  if @day is some(day) { fields.push(field("day", json.encode(day))) }
  if @dare is some(turns) { fields.push(field("dare", "{turns}")) }
  object(fields)
}

// `played` is higher for a chase that was played later.
pub fn Saved.kept_text(self, played: Int) -> Text {
  object([field("bookmark", @bookmark_text()), field("played", "{played}")])
}

fn field(name: Str, value: Str) -> Text { "{json.encode(name)}:{value}" }

fn object(fields: [Text]) -> Text { `{` + fields.join(",") + `}` }

// Makes it the chase that a reload resumes.
pub fn store_bookmark(tab: BrowserTab, saved: Saved) {
  tab.store(:local, bookmark_key, saved.bookmark_text())
}

// Puts it among the chases that are under way.
pub fn store_kept(tab: BrowserTab, saved: Saved, played: Int = 1) {
  tab.store(:local, kept_key(saved.code), saved.kept_text(played))
}
