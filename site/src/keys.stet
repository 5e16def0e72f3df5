// The keyboard's shortcuts. Most stand for a touch, so "b", "f" picks Blue up and fills it.
import widgets/shortcuts { Command }
import ./hand
import ./layout { Spot }
import ./session

pub type Shortcut = touch(Spot) | put_down | hint

const every_command: List<Command<Shortcut>> = [
  Command { id: :touch(:jar(0)), label: "Pick up, or pour into, Amber", keys: "a" },
  Command { id: :touch(:jar(1)), label: "Pick up, or pour into, Blue", keys: "b" },
  Command { id: :touch(:jar(2)), label: "Pick up, or pour into, Coral", keys: "c" },
  Command { id: :touch(:jar(3)), label: "Pick up, or pour into, Damson", keys: "d" },
  Command { id: :touch(:well), label: "Fill the jar in hand", keys: "f" },
  Command { id: :touch(:palm), label: "Empty it", keys: "e" },
  Command { id: :touch(:camel(0)), label: "Serve the first camel", keys: "1" },
  Command { id: :touch(:camel(1)), label: "Serve the second camel", keys: "2" },
  Command { id: :touch(:camel(2)), label: "Serve the third camel", keys: "3" },
  Command { id: :put_down, label: "Put the jar down", keys: "escape" },
  Command { id: :hint, label: "Ask for a hint", keys: "h" },
]

pub live commands = every_command.filter(
  command => command.id is not :touch(spot) or session.places.spots().has(spot)
)

var listener = shortcuts.Listener()

pub fn press(event: KeyEvent) {
  shortcut = @listener.press(event, @commands) else return
  if event.repeat { return }
  match shortcut {
    :touch(spot) => hand.touch(spot)
    :put_down => hand.put_down()
    :hint => hand.play(:ask)
  }
}
