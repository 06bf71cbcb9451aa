// A day's capture, as a few lines to show a friend.
import locale
import time { Date }
import ./honors { stars_for }
import ./links { link_to_day }
import ./rules/chase { Chase }
import ./sitting { Sitting }

// The clipboard has a port of its own here, so that a test can have it refuse.
pub port Copier {
  write(text: Str) within 10m -> copied | refused
}

pub data BrowserCopier {}

pub BrowserCopier is Copier {
  fn write(self, text: Str) -> Copier.write {
    if await Clipboard.write(text) { :copied } else { :refused }
  }
}

fn squares(chase: Chase) -> List<Text> {
  claim result.size == chase.turns.size
  claim every at, square in result {
    square == if chase.is_slip(at) { "🟨" } else { "🟩" }
  }

  List.filled_by(chase.turns.size, at => Text(if chase.is_slip(at) { "🟨" } else { "🟩" }))
}

pub fn result_text(sitting: Sitting, day: Date) -> Text {
  chase = sitting.chase
  stars = stars_for(chase, sitting.has_had_hint)
  """
    The Reluctant Speaker, {locale.date(day)}
    Caught in {chase.turns.size} turns (it can be done in {chase.par()}) {"★".repeat(stars)}{"☆".repeat(3 - stars)}
    {squares(chase).join("")}
    {link_to_day(day)}
    """
}
