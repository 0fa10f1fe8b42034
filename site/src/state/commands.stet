// The keyboard's shortcuts.
import widgets/shortcuts { Command }
import ../rules/pots { Pot }
import ./album
import ./editing
import ./gestures
import ./viewing

pub type Order = play | step(Int) | follow(Pot) | let_go | undo | redo | help

pub const all: List<Command<Order>> = [
  Command { id: :play, label: "Play or pause", keys: "p" },
  Command { id: :step(-1), label: "The year before", keys: "j" },
  Command { id: :step(1), label: "The year after", keys: "k" },
  Command { id: :follow(:gold), label: "Follow the gold", keys: "1" },
  Command { id: :follow(:silver), label: "Follow the silver", keys: "2" },
  Command { id: :follow(:copper), label: "Follow the copper", keys: "3" },
  Command { id: :let_go, label: "Put back", keys: "escape" },
  Command { id: :undo, label: "Undo", keys: "mod+z" },
  Command { id: :redo, label: "Redo", keys: "mod+shift+z" },
  Command { id: :help, label: "Help", keys: "?" },
]

var listener = shortcuts.Listener()

// A key that's pressed during a drag calls the drag off, so the two can't both change the family.
pub fn press(key: KeyEvent) {
  order = @listener.press(key, all) else return
  was_dragging = gestures.is_dragging
  gestures.cancel()
  match order {
    :play => viewing.toggle_playing()
    :step(years) =>
      viewing.go_to((viewing.year + years).clamp(viewing.span.first, viewing.span.last))
    :follow(pot) => viewing.follow(pot)
    :let_go => if not was_dragging { viewing.put_back() }
    :undo => album.step_back()
    :redo => album.step_forward()
    :help => editing.open(:help)
  }
}
