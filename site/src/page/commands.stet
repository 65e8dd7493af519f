// The keyboard's shortcuts.
import extra/gestures
import widgets/shortcuts { Command, Listener }
import ../life/tools { Tool }
import ./hand
import ./pace { Speed }
import ./viewpoint

// The pixels that one press moves the sight, which is less than the width of a tree.
const aiming_step: F64 = 20

pub type Order =
  | pick_up(Tool)
  | aim(across: Int, down: Int)
  | use_tool
  | set_speed(Speed)
  | pause
  | follow
  | toggle_supplies
  | show_guide

// As a const, this would owe the page's claims a proof that each of its keys is well formed.
pub live commands: List<Command<Order>> = [
  Command { id: :pick_up(:aphids), label: "Encourage aphids", keys: "a" },
  Command { id: :pick_up(:axe), label: "Fell trees", keys: "f" },
  Command { id: :pick_up(:clearing), label: "Open clearings", keys: "c" },
  Command { id: :pick_up(:seedling), label: "Plant trees", keys: "t" },
  Command { id: :use_tool, label: "Use the tool", keys: "u" },
  Command { id: :aim(-1, 0), label: "Aim left", keys: "shift+left" },
  Command { id: :aim(1, 0), label: "Aim right", keys: "shift+right" },
  Command { id: :aim(0, -1), label: "Aim up", keys: "shift+up" },
  Command { id: :aim(0, 1), label: "Aim down", keys: "shift+down" },
  Command { id: :pause, label: "Pause or play", keys: "p" },
  Command { id: :set_speed(:normal), label: "Normal speed", keys: "1" },
  Command { id: :set_speed(:fast), label: "Fast", keys: "2" },
  Command { id: :set_speed(:fastest), label: "Fastest", keys: "3" },
  Command { id: :follow, label: "Follow the colony", keys: "h" },
  Command { id: :toggle_supplies, label: "Supplies", keys: "s" },
  Command { id: :show_guide, label: "Field guide", keys: "?" },
]

var listener = Listener()
pub var shows_guide = false

pub fn show_guide(is_shown: Bool) { @shows_guide = is_shown }

pub fn hear_key(key: KeyEvent) {
  (width, height) = Window.size()

  // `gestures.key` would leave the keys to a button that has the focus, but none here uses them.
  for_camera = KeyEvent { ..key, target_is_self: true }
  if @listener.press(key, @commands) is some(order) {
    obey(order)
  } else if gestures.key(for_camera, F64(width), F64(height)) is some(motion) {
    viewpoint.move(motion)
  }
}

fn obey(order: Order) {
  match order {
    :pick_up(tool) => hand.pick_up(tool)
    :aim(across, down) => _ = hand.move_sight(F64(across) * aiming_step, F64(down) * aiming_step)
    :use_tool => {
      (x, y) = hand.move_sight(0, 0)
      hand.tap(viewpoint.camera.to_land(x, y))
    }
    :set_speed(speed) => pace.set_speed(speed)
    :pause => pace.toggle_pause()
    :follow => viewpoint.toggle_following()
    :toggle_supplies => hand.toggle_supplies()
    :show_guide => show_guide(true)
  }
}
