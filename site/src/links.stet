// A link to a chase, which has the chase's code in its query.
import browser
import router
import widgets/toasts
import ./setup { Setup }

pub fn linked_code() -> Text? { router.query("chase") }

// Once a link has been opened, it's taken out of the address. Otherwise a reload would go back to
// that chase, after the player had gone on to another.
pub fn forget_link() { router.replace("/") }

pub action copy_link(setup: Setup) {
  skip if running

  (path, _) = router.url.cut('?')
  link = "{window.origin}{path}?chase={setup.code()}"
  if await Clipboard.write(link) {
    toasts.show("A link to this chase has been copied.", kind: :success)
  } else {
    toasts.show("The browser wouldn't copy the link. It's {link}", kind: :error, duration: 0s)
  }
}
