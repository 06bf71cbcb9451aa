// The keyboard's shortcuts. Letters are left alone, since they're for typing words.
import widgets/shortcuts

pub type Shortcut = select_pike | select_mace | undo | hint | help

pub const commands: List<shortcuts.Command<Shortcut>> = [
  shortcuts.Command { id: :select_pike, label: "Select Pike", keys: "1" },
  shortcuts.Command { id: :select_mace, label: "Select Mace", keys: "2" },
  shortcuts.Command { id: :undo, label: "Undo", keys: "mod+z" },
  shortcuts.Command { id: :hint, label: "Ask for a hint", keys: "!" },
  shortcuts.Command { id: :help, label: "Show these rules", keys: "?" },
]

pub fn starts_a_word(event: KeyEvent) -> Bool {
  is_plain = not (event.ctrl or event.alt or event.meta or event.in_text_field)
  is_plain and event.key.size == 1 and event.key[0] is 'a'..='z' | 'A'..='Z'
}
