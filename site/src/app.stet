// Catch on a Tumbling Asteroid: the page's frame, and its clock.
import widgets/dialog
import widgets/tooltips
import ./keys
import ./lens
import ./panel { Panel }
import ./play
import ./pointer
import ./roster { RestartButton, Roster }
import ./stage { Stage }

task keep_time {
  var last_frame = await Window.next_frame()
  loop {
    now = await Window.next_frame()

    // A hidden tab gets no frames, so a long gap counts as a short one.
    seconds = min(now - last_frame, 250.0) / 1000.0
    last_frame = now

    // The rock waits during a drag, or from space the arrow would turn away from the hand.
    elapsed = if pointer.is_dragging { 0.0 } else { play.advance(seconds) }
    lens.follow(seconds, play.game.shift.spin * elapsed)
  }
}

view Page() {
  <main class="dark game" on.keydown={keys.press(event)}>
    <header>
      <h1>"Catch " <span>"on a Tumbling Asteroid"</span></h1>
      <Roster/>
      <div class="tools">
        <RestartButton/>
      </div>
    </header>
    <Stage/>
    <Panel/>
    <dialog.ConfirmDialog/>
    <tooltips.Tooltips/>
  </main>
}
