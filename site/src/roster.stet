// Choosing a shift, and the card that ends one.
import icons { Icon }
import widgets/dialog
import ./play
import ./progress
import ./shifts { Shift }

// It's none if there's no need to ask. Off duty, throws alone aren't worth a question.
table warning_of_loss(has_bores: Bool, has_thrown: Bool, is_free_play: Bool) -> Str? {
  false | true  | false => "Your throws so far will be lost, with any orders that they filled."
  false | _     | _     => none
  true  | false | _     => "Your bores so far will be lost."
  true  | true  | false => "Your bores and throws so far will be lost, with any filled orders."
  true  | true  | true  => "Your bores and throws so far will be lost."
}

// Every control starts a shift through this. The claim that none loses a bore or a throw without a
// yes is in app.stet, since only there does it cover the whole page.
action ask_to_start(number: Int) {
  skip if running

  game = play.game
  warning = warning_of_loss(not game.bores.is_empty(), game.throws > 0, game.shift.is_free_play())
  if not game.is_finished() and warning is some(detail) {
    if not await dialog.confirm("Give up this shift?", detail: detail, accept: "Give up") { return }
  }

  play.start(number)
}

view Stars(count: Int) {
  <span class="stars" role="img" aria-label="{count} of 3 stars">
    for star in 0..3 {
      <span class.earned={star < count}><Icon name={icons.star}/></span>
    }
  </span>
}

fn label_for(shift: Shift) -> Text {
  if shift.is_free_play() { return shift.title }
  "{shift.title}, {progress.stars_for(shift)} of 3 stars"
}

pub view Roster() {
  <nav aria-label="Shifts">
    for number, shift in shifts.all key number {
      <button
        class="plain"
        aria-label={label_for(shift)}
        aria-current={if number == play.shift_number { "step" } else { "false" }}
        data-tip={shift.title}
        on.click={if number != play.shift_number { ask_to_start(number) }}
      >
        if shift.is_free_play() {
          <Icon name={icons.infinity}/>
        } else {
          "{number + 1}"
          <Stars count={progress.stars_for(shift)}/>
        }
      </button>
    }
  </nav>
}

pub view RestartButton() {
  <button
    class="ghost icon"
    aria-label="Start over"
    data-tip="Start over"
    on.click={ask_to_start(play.shift_number)}
  >
    <Icon name={icons.rotate_ccw}/>
  </button>
}

pub view Result() {
  live throws = play.game.throws
  live next = play.shift_number + 1

  <section class="result" aria-label="Result">
    <Stars count={play.game.shift.stars_for(@throws)}/>
    <div>
      <h2>"Every order filled"</h2>
      <p>
        "{@throws.with_noun("throw", "throws")}. Your best is {progress.best_for(play.game.shift) else @throws}."
      </p>
    </div>
    if shifts.all.get(@next) is some(shift) {
      <button class="primary" autofocus on.click={ask_to_start(@next)}>
        if shift.is_free_play() { "Go off duty" } else { "Next shift" }
      </button>
    }
  </section>
}
