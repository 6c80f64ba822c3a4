// Catch on a Tumbling Asteroid: the page's frame, and its clock.
import icons { Icon }
import widgets/dialog
import widgets/tooltips
import ./effects
import ./help { HelpButton }
import ./keys
import ./lens
import ./panel { Panel }
import ./play
import ./pointer
import ./roster { RestartButton, Roster }
import ./sound
import ./stage { Stage }

// Starting a shift discards the one in progress. Unless the player agrees to that, it's finished,
// or else it has no bore, and no throw that counts toward par.
//
// The question is asked by `ask_to_start`, in roster.stet. The claim is here because only one in
// the page's main file covers every control, including any that's added later.
claim before play.start(_) {
  dialog.confirm returned true
    or play.game.is_finished()
    or (play.game.bores.is_empty() and (play.game.throws <= 0 or play.game.shift.is_free_play()))
}

task keep_time {
  var last_frame = await Window.next_frame()
  loop {
    now = await Window.next_frame()

    // A hidden tab gets no frames, so a long gap counts as a short one.
    seconds = min(now - last_frame, 250.0) / 1000.0
    last_frame = now
    lens.follow(seconds, play.game.shift.spin * pass_time(seconds))
    effects.advance(seconds)
  }
}

// Returns how much of the asteroid's time goes by. A second on the screen is usually one unit.
fn pass_time(seconds: F64) -> F64 {
  if play.flight_time is not none { return play.advance(seconds) }

  // The rock waits during a drag, or from space the arrow would turn away from the hand.
  is_waiting = pointer.is_dragging or Window.matches_media("(prefers-reduced-motion: reduce)")
  if is_waiting { 0.0 } else { seconds }
}

view Page() {
  <main class="dark game" on.keydown={keys.press(event)}>
    <header>
      <h1>"Catch " <span>"on a Tumbling Asteroid"</span></h1>
      <Roster/>
      <div class="tools">
        <RestartButton/>
        <MuteButton/>
        <HelpButton/>
      </div>
    </header>
    <Stage/>
    <Panel/>
    <dialog.ConfirmDialog/>
    <tooltips.Tooltips/>
  </main>
}

view MuteButton() {
  live label = if sound.is_muted { "Turn sound on" } else { "Turn sound off" }

  <button class="ghost icon" aria-label={@label} data-tip={@label} on.click={sound.toggle()}>
    <Icon name={if sound.is_muted { icons.volume_x } else { icons.volume_2 }}/>
  </button>
}
