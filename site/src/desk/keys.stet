// The desk's keyboard shortcuts.
import widgets/shortcuts { Command }
import ../game
import ../rules/travelers { Stamp }

pub type Deed = stamp(Stamp) | call_next | open_gate

var listener = shortcuts.Listener()

pub live commands: List<Command<Deed>> = [
  Command { id: Deed.stamp(:admit), label: "Admit", keys: "a" },
  Command { id: Deed.stamp(:expel), label: "Expel", keys: "e" },
  Command { id: Deed.stamp(:delay), label: "Delay", keys: "d" },
  Command { id: Deed.call_next, label: "Next, please", keys: "n" },
  Command { id: Deed.open_gate, label: "Open the gate", keys: "g" },
]

pub fn press(event: KeyEvent) {
  if game.is_reading { return }
  deed = @listener.press(event, @commands) else return
  match deed {
    :stamp(stamp) => game.stamp(stamp)
    :call_next => game.call_next()
    :open_gate => game.open_gate()
  }
}
