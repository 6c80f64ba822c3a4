// The keyboard's shortcuts.
import widgets/shortcuts { Command }
import ./lens
import ./play

pub type Shortcut = left | right | harder | softer | go_on | hurry | replay | swap_views | gravity

pub const commands: List<Command<Shortcut>> = [
  Command { id: :left, label: "Aim left", keys: "left" },
  Command { id: :right, label: "Aim right", keys: "right" },
  Command { id: :harder, label: "Throw harder", keys: "up" },
  Command { id: :softer, label: "Throw softer", keys: "down" },
  Command { id: :go_on, label: "Dig or throw", keys: "t" },
  Command { id: :hurry, label: "Fast forward", keys: "f" },
  Command { id: :replay, label: "Replay", keys: "r" },
  Command { id: :swap_views, label: "Swap the views", keys: "v" },
  Command { id: :gravity, label: "Show gravity", keys: "g" },
]

var listener = shortcuts.Listener()

pub fn press(event: KeyEvent) {
  shortcut = @listener.press(event, commands) else return
  match shortcut {
    :left => play.set_aim(play.aim.nudged(lean: -1))
    :right => play.set_aim(play.aim.nudged(lean: 1))
    :harder => play.set_aim(play.aim.nudged(power: 1))
    :softer => play.set_aim(play.aim.nudged(power: -1))
    _ if event.repeat => {}
    :go_on => play.go_on()
    :hurry => play.toggle_hurry()
    :replay => play.replay()
    :gravity => lens.toggle_gravity()
    :swap_views => lens.look_from(lens.viewpoint.other())
  }
}

// A slider that has the focus keeps the arrow keys for itself, which would otherwise aim.
pub fn keep_arrows(event: KeyEvent) {
  if event.key.starts_with("Arrow") { event.stop_propagation() }
}
