// A drag on the large picture aims the throw, and a tap digs or takes up a sack. While a bore
// is being placed, either one moves its circle instead.
import extra/gestures
import ./aim { Aim }
import ./bore { Spot }
import ./camera { Camera }
import ./crew { Miner, reach }
import ./game { Game }
import ./lens
import ./plane { Vector, vector }
import ./play

// `velocity` isn't rounded as an aim is, so that small moves add up.
type Drag = aiming(velocity: Vector, first_aim: Aim) | placing(first_spot: Spot)

// A tap that dug or took up a sack of this miner's. The view then swings round to them, so the rest
// of a double click may land on anything.
data Tap { pixel: Vector, lifted_at: F64, miner: Miner }

// A tap repeats another if it's pressed this soon after that was lifted, and this near to it.
const repeat_ms = 500.0
const repeat_pixels = 20.0

var pointers = gestures.Pointers()
var drag: Drag? = none
var pressed_at = 0.0
var recent_taps: List<Tap> = []

pub live is_dragging = @drag is not none

// A key can throw the sack or change the shift while the pointer is still down.
task drop_stale_drag {
  restart on play.miner, play.is_aiming, play.is_placing

  @drag = none
}

fn camera_under(event: PointerEvent) -> Camera {
  lens.camera_for(:large, vector(event.width, event.height))
}

fn point_under(event: PointerEvent) -> Vector {
  camera_under(event).point_under(vector(event.x, event.y))
}

pub fn press(event: PointerEvent) {
  if event.button != 0 { return }
  @pointers.press(event)
  @pressed_at = event.time_stamp
  if @is_dragging { return }
  if play.circle is some(first_spot) {
    @drag = :placing(first_spot)
    play.move_circle(Spot.nearest(point_under(event)))
  }

  if not play.is_aiming { return }

  // A drag from the thrower draws a new arrow. One from anywhere else moves the arrow's tip.
  camera = camera_under(event)
  from_hands = vector(event.x, event.y) - camera.place(play.miner.stance().hands)
  velocity = if from_hands.length() < camera.scale {
    camera.to_map(from_hands) / camera.pixels_per_speed()
  } else {
    play.aim.velocity(play.miner)
  }

  @drag = :aiming(velocity, play.aim)
}

pub fn move(event: PointerEvent) {
  motion = @pointers.move(event) else return
  held = @drag else return
  if motion.pointer_count != 1 { return }

  match held {
    :aiming(earlier, first_aim) => {
      camera = camera_under(event)
      velocity = earlier + camera.to_map(vector(motion.dx, motion.dy)) / camera.pixels_per_speed()
      @drag = :aiming(velocity, first_aim)
      play.set_aim(Aim.nearest(velocity, play.miner))
    }
    :placing(_) => play.move_circle(Spot.nearest(point_under(event)))
  }
}

pub fn lift(event: PointerEvent) {
  is_tap = @pointers.lift(event)
  if @pointers.count() == 0 { @drag = none }
  if is_tap and not play.is_busy { choose_by_tap(event) }
}

fn choose_by_tap(event: PointerEvent) {
  pixel = vector(event.x, event.y)
  @recent_taps.retain(tap => @pressed_at - tap.lifted_at <= repeat_ms)
  repeated = @recent_taps.filter(tap => (tap.pixel - pixel).length() <= repeat_pixels)
  sack = sack_at(play.game, play.chosen_sack, point_under(event), repeated: repeated) else return
  play.choose(sack)
  @recent_taps.push(Tap { pixel, lifted_at: event.time_stamp, miner: play.miner })
}

pub fn cancel(event: PointerEvent) {
  @pointers.cancel(event)
  match @drag {
    some(:aiming(_, first_aim)) => play.set_aim(first_aim)
    some(:placing(first_spot)) => play.move_circle(first_spot)
    none => {}
  }

  @drag = none
}

// The search starts after the chosen sack, so that taps on a miner go round all that they hold.
fn sack_at(game: Game, chosen: Int?, point: Vector, repeated: [Tap] = []) -> Int? {
  // A tap that repeats another digs nothing, and takes up no other miner's sack.
  claim if result is some(sack) {
    every tap in repeated { game.sacks[sack] == :held(tap.miner) }
  }

  first = chosen.map(sack => sack + 1) else 0
  for turn in 0..game.sacks.size {
    sack = (first + turn) % game.sacks.size
    if repeated.any(tap => game.holder_of(sack) != tap.miner) { continue }
    if game.can_dig(sack) and game.shift.pockets[sack].site.hollow().contains(point) { return sack }
    holder = game.holder_of(sack) else continue
    if holder.distance_to(point) <= reach and chosen != sack { return sack }
  }

  none
}
