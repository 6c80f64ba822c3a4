import ./game { Sack }
import ./plane
import ./samples { half_played, shift_titled }
import ./shifts

fn resumed(text: Str) -> Session? { json.try_decode<Kept>(text)?.resume() }

test "a kept shift is resumed, and then kept just as it was" {
  text = each(
    half_played,
    half_played.replace("holding", "thrown"),
    half_played.replace(`{"holding":1}`, `"empty"`),
  )
  session = resumed(text) else panic("it's sound")
  expect json.encode(session.kept()) == text.replace(`"misses":1`, `"misses":1,"bores":[]`)
}

// Eli's pocket has been dug, and the others haven't.
fn off_duty_with(bores: [Str]) -> Text {
  `{"title":"Off duty","game":{"spin":0.5,"sacks":["buried","buried","buried","buried","buried",`
    + `"buried",{"held":"eli"},"buried","buried","buried"],"throws":0,"misses":0,"bores":[`
    + bores.join(",")
    + `]},"miner":"eli","hand":{"holding":6},"aims":[[0,60],[0,60],[0,60],[0,60],[0,60],[0,60]]}`
}

const in_elis_hollow = `{"along":1,"across":-5}`
const in_the_waist = `{"along":5,"across":25}`

test "as many as five bores are resumed, in their order" {
  text = off_duty_with([in_the_waist, in_elis_hollow, in_the_waist, in_the_waist, in_the_waist])
  session = resumed(text) else panic("it's sound")
  expect json.encode(session.kept()) == text
  expect not session.game.rock.is_solid_at(plane.vector(0.5, 2.5))
}

test "a kept shift with too many bores, or a refused one, is dropped" {
  text = each(
    off_duty_with([in_the_waist; 6]),
    off_duty_with([in_the_waist, `{"along":0,"across":60}`]),
    off_duty_with([in_the_waist, `{"along":40,"across":-20}`]),
    off_duty_with([in_the_waist, `{"along":0,"across":-25}`]),
    off_duty_with([`{"along":5,"across":111}`]),
    off_duty_with([`{"along":5}`]),
    half_played.replace(`"misses":1`, `"misses":1,"bores":[` + in_the_waist + "]"),
  )
  expect resumed(text) is none
}

test "a kept shift is dropped if any one part of it is wrong" {
  (sound, broken) = each(
    ("Hollow ground", "Solid ground"),
    ("Hollow ground", "Backspin"),
    (`,"misses":1`, ""),
    (`"misses":1`, `"misses":-1`),
    (`"buried"`, `{"delivered":0}`),
    (`"miner":"fen"`, `"miner":"ada"`),
    (`"fen","hand":{"holding":1}`, `"bo","hand":"empty"`),
    (`"holding":1`, `"holding":2`),
    (`"holding":1`, `"holding":3`),
    (`"holding":1`, `"thrown":0`),
    ("[5,70],", ""),
    ("[5,70]", "[5,181]"),
  )
  expect resumed(half_played.replace(sound, broken)) is none
}

test "a finished shift isn't resumed, so it can't be passed off as a result" {
  shift = shift_titled("The long way round")
  number = shifts.all.find(shift) else panic("it's one of them")
  kept = Session(number).kept() else panic("it has just begun")
  finished = Snapshot { ..kept.game, sacks: [:delivered(0)], throws: 1 }
  expect Game.restore(shift, finished) is not none
  expect Kept { ..kept, game: finished }.resume() is none
}

test "whatever was kept is either dropped or resumed unchanged" (
  sacks: (Sack, Sack, Sack),
  miner: Miner,
  hand: Hand,
) {
  sound = json.decode<Kept>(half_played)
  game = Snapshot { ..sound.game, sacks: [sacks.0, sacks.1, sacks.2] }
  for kept in [Kept { ..sound, game, hand: :empty }, Kept { ..sound, miner, hand }] {
    if kept.resume() is some(session) { expect session.kept() == kept }
  }
}
