// Copying something to show a friend: a link, or a day's capture as a few lines.
import locale
import time { Date }
import widgets/toasts
import ./honors { stars_for }
import ./links { link_to_chase, link_to_day }
import ./rules/chase { Chase }
import ./setup { Setup }
import ./sitting { Sitting }

// The clipboard has a port of its own here, so that a test can have it refuse.
pub port Copier {
  write(text: Str) within 10m -> copied | refused
}

pub data BrowserCopier {}

pub BrowserCopier is Copier {
  fn write(self, text: Str) -> Copier.write {
    if await Clipboard.write(text) { :copied } else { :refused }
  }
}

// Returns false if the browser refuses, and leaves it to the caller to show the text instead.
pub fn copy_text(text: Str, confirmation: Str) -> Bool {
  is_copied = await Copier.write(text) == :copied
  if is_copied { toasts.show(confirmation, kind: :success) }
  is_copied
}

pub action copy_link(setup: Setup) {
  skip if running

  link = link_to_chase(setup)
  if not await copy_text(link, "A link to this chase has been copied.") {
    toasts.show("The browser wouldn't copy the link. It's {link}", kind: :error, duration: 0s)
  }
}

fn squares(chase: Chase) -> List<Text> {
  claim result.size == chase.turns.size
  claim every at, square in result {
    square == if chase.is_slip(at) { "🟨" } else { "🟩" }
  }

  List.filled_by(chase.turns.size, at => Text(if chase.is_slip(at) { "🟨" } else { "🟩" }))
}

pub fn result_text(sitting: Sitting, day: Date) -> Text {
  chase = sitting.chase
  stars = stars_for(chase, sitting.has_had_hint)
  """
    The Reluctant Speaker, {locale.date(day)}
    Caught in {chase.turns.size} turns (it can be done in {chase.par()}) {"★".repeat(stars)}{"☆".repeat(3 - stars)}
    {squares(chase).join("")}
    {link_to_day(day)}
    """
}
