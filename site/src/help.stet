// How to play.
import icons { Icon }
import widgets/dialog
import widgets/shortcuts
import ./keys

pub view HelpButton() {
  var is_open = false

  <button class="ghost icon" aria-label="Help" data-tip="How to play" on.click={@is_open = true}>
    <Icon name={icons.circle_question_mark}/>
  </button>
  if @is_open {
    <dialog.Dialog aria-label="How to play" on.close={@is_open = false}>
      <h2 tabindex="-1" autofocus>"How to play"</h2>
      <Rules/>
      <shortcuts.Sheet commands={keys.commands}/>
      <footer><button class="primary" on.click={@is_open = false}>"Back to work"</button></footer>
    </dialog.Dialog>
  }
}

view Rules() {
  <p>
    <b>"Dig. "</b>
    "Each pocket of ore gives one sack. It leaves a hollow, and rock that's gone no longer pulls."
  </p>
  <p>
    <b>"Put back. "</b>
    "This buries the sack in hand in its own pocket again, and brings back that rock's pull. It's "
    "no throw. The miner who dug the sack has to be holding it, and no bore may overlap the pocket."
  </p>
  <p>
    <b>"Aim. "</b>
    "The dots forecast the flight, but may stop short. Each miss adds 50 minutes to the forecast, "
    "and filling an order takes it back to the shift's own length."
  </p>
  <p>
    <b>"Catch. "</b>
    "A sack has to come inside a miner's ring below its safe speed. Green dots are slow enough, "
    "and red circles are too fast. Fill every order within par for three stars."
  </p>
  <p>
    <b>"Get clear. "</b>
    "Nobody can catch a sack until it has left its thrower's ring, so its dots are gray until "
    "then. A toss that never gets clear hits the ground, and still counts as a throw and a miss."
  </p>
  <p>
    <b>"Drill. "</b>
    "On the last two shifts and off duty, a bore takes away rock, to weaken the pull or to open a "
    "tunnel. Press Drill, and place the circle by a tap, a drag, the arrow keys or the sliders. The "
    "dots show your throw as it would then fly. Keep on the rock, and clear of ore and of the "
    "crew's feet. Drilling is no throw, and Fill in gives you the bore back."
  </p>
  <p>
    <b>"Look twice. "</b>
    "From space a sack simply falls, and a dotted outline shows where the rock will be when it "
    "lands. The miner turns with the ground, and sees that same flight curl and loop."
  </p>
}
