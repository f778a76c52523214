// The keyboard's shortcuts, and whether the help is open.
import widgets/shortcuts { Command }
import ./session
import ./tools { Tool }

pub type Action = choose(Tool) | pause | hurry | skip | help

pub const all: List<Command<Action>> = [
  Command { id: :choose(:price), label: "Paint prices", keys: "1" },
  Command { id: :choose(:automatic), label: "Make prices automatic", keys: "2" },
  Command { id: :choose(:garden), label: "Plant gardens", keys: "3" },
  Command { id: :choose(:follow), label: "Follow a driver", keys: "4" },
  Command { id: :pause, label: "Pause or play", keys: "p" },
  Command { id: :hurry, label: "Speed up or slow down", keys: "f" },
  Command { id: :skip, label: "Skip an hour", keys: "s" },
  Command { id: :help, label: "Open this help", keys: "?" },
]

pub var shows_help = false
var listener = shortcuts.Listener()

pub fn show_help(is_shown: Bool) { @shows_help = is_shown }

pub fn press(event: KeyEvent) {
  action = @listener.press(event, all) else return
  match action {
    :choose(tool) => tools.choose(tool)
    :pause => session.set_pace(if session.pace is :paused { :normal } else { :paused })
    :hurry => session.set_pace(if session.pace is :fast { :normal } else { :fast })
    :skip => session.skip_an_hour()
    :help => show_help(true)
  }
}
