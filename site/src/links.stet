// A link to a chase, which has the chase's code in its query.
import browser
import router
import widgets/toasts
import ./setup { Setup }

pub fn linked_code() -> Text? { router.query("chase") }

// The site may be served from any folder.
fn own_path() -> Text { router.url.cut('#').0.cut('?').0 }

// Once a link has been opened, it's taken out of the address. Otherwise a reload would go back to
// that chase, after the player had gone on to another.
pub fn forget_link() { router.replace(Href.on_this_site(own_path()) else return) }

pub action copy_link(setup: Setup) {
  skip if running

  link = "{window.origin}{own_path()}?chase={setup.code()}"
  if await Clipboard.write(link) {
    toasts.show("A link to this chase has been copied.", kind: :success)
  } else {
    toasts.show("The browser wouldn't copy the link. It's {link}", kind: :error, duration: 0s)
  }
}
