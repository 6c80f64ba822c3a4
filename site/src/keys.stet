// The keyboard's shortcuts.
import widgets/shortcuts { Command }
import ./lens
import ./plane { vector }
import ./play

pub type Shortcut =
  | left
  | right
  | harder
  | softer
  | go_on
  | put_back
  | drill
  | cancel
  | hurry
  | replay
  | swap_views
  | gravity

pub const commands: List<Command<Shortcut>> = [
  Command { id: :left, label: "Aim left", keys: "left" },
  Command { id: :right, label: "Aim right", keys: "right" },
  Command { id: :harder, label: "Throw harder", keys: "up" },
  Command { id: :softer, label: "Throw softer", keys: "down" },
  Command { id: :go_on, label: "Dig or throw", keys: "t" },
  Command { id: :put_back, label: "Put the sack back", keys: "b" },
  Command { id: :drill, label: "Drill", keys: "d" },
  Command { id: :cancel, label: "Cancel drilling", keys: "escape" },
  Command { id: :hurry, label: "Fast forward", keys: "f" },
  Command { id: :replay, label: "Replay", keys: "r" },
  Command { id: :swap_views, label: "Swap the views", keys: "v" },
  Command { id: :gravity, label: "Show gravity", keys: "g" },
]

var listener = shortcuts.Listener()

pub fn press(event: KeyEvent) {
  shortcut = @listener.press(event, commands) else return
  match shortcut {
    :left => nudge(-1, 0)
    :right => nudge(1, 0)
    :harder => nudge(0, 1)
    :softer => nudge(0, -1)
    _ if event.repeat => {}
    :go_on => play.go_on()
    :put_back => play.put_back()
    :drill => play.start_placing()
    :cancel => play.cancel_placing()
    :hurry => play.toggle_hurry()
    :replay => play.replay()
    :gravity => lens.toggle_gravity()
    :swap_views => lens.look_from(lens.viewpoint.other())
  }
}

// The arrows aim, or else move the drill's circle. That goes the way that they point in the large
// picture, since the rock's map may be upside down there.
fn nudge(right: Int, up: Int) {
  if play.circle is some(spot) {
    play.move_circle(spot.nudged(lens.to_map(vector(F64(right), F64(-up)))))
  } else {
    play.set_aim(play.aim.nudged(lean: right, power: up))
  }
}

// A slider that has the focus keeps the arrow keys for itself, which would otherwise aim.
pub fn keep_arrows(event: KeyEvent) {
  if event.key.starts_with("Arrow") { event.stop_propagation() }
}
