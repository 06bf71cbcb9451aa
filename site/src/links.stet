// A link to a chase or to a day, which has the chase's code or the date in its query. A dare's
// has a number of turns too.
import browser
import router
import time { Date }
import ./setup { Setup }

pub fn linked_code() -> Text? { router.query("chase") }
pub fn linked_turns() -> Text? { router.query("turns") }
pub fn linked_day() -> Text? { router.query("day") }

// The site may be served from any folder.
fn path_of(url: Str) -> Text { url.cut('#').0.cut('?').0 }

// Two slashes at the start would name another host. With a dot before them, they're still a path.
fn without_link(url: Str) -> Href? {
  path = path_of(url)
  Href.on_this_site(if path.starts_with("//") { "/." + path } else { path })
}

// Once a link has been opened, it's taken out of the address. Otherwise a reload would go back to
// that chase, after the player had gone on to another.
pub fn forget_link() {
  router.replace(without_link(router.url) else panic("a page's own path is on its site"))
}

fn page_address() -> Text { "{window.origin}{path_of(router.url)}" }

pub fn link_to_day(day: Date) -> Text { "{page_address()}?day={day}" }

pub fn link_to_chase(setup: Setup) -> Text { "{page_address()}?chase={setup.code()}" }

pub fn link_to_dare(setup: Setup, turns: Size) -> Text { "{link_to_chase(setup)}&turns={turns}" }

// A page test can't be served from such an address.
expect without_link("//speaker/?chase=tearoom-sap-pot-hit") is not none

type Folder = unnamed | plain | escaped

table name_of(folder: Folder) -> Str {
  :unnamed => ""
  :plain   => "games"
  :escaped => "my%20games%3F"
}

test "in any folder, the link goes and the path stays" (folders: List<Folder>) {
  path = folders.map(folder => "/{name_of(folder)}").join("") + "/"
  address = without_link("{path}?chase=tearoom-sap-pot-hit#top") else panic("{path} was refused")

  // A browser drops a dot that stands for a folder.
  expect address == path or address == "/.{path}"
}
