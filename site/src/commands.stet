// The keyboard shortcuts that work anywhere on the page.
import widgets/shortcuts { Command }
import ./editor
import ./harmony/preferences { Style }
import ./player
import ./scrolling
import ./studio

pub type Action = play | choose(Style) | step(Int) | pin | undo | redo

pub const commands: List<Command<Action>> = [
  Command { id: :play, label: "Play or stop", keys: "space" },
  Command { id: :choose(:plain), label: "Plain version", keys: "1" },
  Command { id: :choose(:wistful), label: "Wistful version", keys: "2" },
  Command { id: :choose(:adventurous), label: "Adventurous version", keys: "3" },
  Command { id: :step(-1), label: "Previous chord", keys: "," },
  Command { id: :step(1), label: "Next chord", keys: "." },
  Command { id: :pin, label: "Pin or unpin the chord", keys: "p" },
  Command { id: :undo, label: "Undo", keys: "mod+z" },
  Command { id: :redo, label: "Redo", keys: "mod+shift+z" },
]

var listener = shortcuts.Listener()

pub fn press(event: KeyEvent) {
  if event.key == "Escape" { editor.cancel_press() }

  // An open menu keeps the other keys to itself, but leaves Space for the browser to press an item.
  if event.key == " " and not Window.find("[role=menu]", "role").is_empty() { return }
  chosen = @listener.press(event, commands) else return

  // A key that's held down would switch these on and off.
  if not (event.repeat and chosen is :play | :pin) { run(chosen) }
}

fn run(chosen: Action) {
  match chosen {
    :play => player.toggle()
    :choose(style) => studio.choose_style(style)
    :step(offset) => step_to_chord(offset)
    :pin => studio.toggle_pin(studio.selected_chord)
    :undo => studio.undo_change()
    :redo => studio.redo_change()
  }
}

pub fn step_to_chord(offset: Int) {
  studio.select_neighbor(offset)
  scrolling.show_half_bar(studio.selected)
  player.try_chord(studio.selected_chord)
}
