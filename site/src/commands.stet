// The keyboard's shortcuts, and the guide that lists them.
import widgets/shortcuts { Command }
import ./simulation

pub type Action = play | skip | release | search | explain

pub const list: List<Command<Action>> = [
  Command { id: :play, label: "Play or pause", keys: "p" },
  Command { id: :skip, label: "Skip a day", keys: "d" },
  Command { id: :release, label: "Publish a minor release", keys: "r" },
  Command { id: :search, label: "Search the docs", keys: "/" },
  Command { id: :explain, label: "How it works", keys: "?" },
]

pub var is_guide_open = false
var listener = shortcuts.Listener()

pub fn show_guide(is_open: Bool) { @is_guide_open = is_open }

pub fn press(key: KeyEvent) {
  chosen = @listener.press(key, list) else return

  // Holding a key is a way to skip many days, but shouldn't publish many releases.
  if key.repeat and chosen != :skip { return }
  match chosen {
    :play => simulation.toggle_running()
    :skip => simulation.skip_a_day()
    :release => simulation.publish(:minor)
    :search => Window.focus("search")
    :explain => show_guide(true)
  }
}
