// Catch on a Tumbling Asteroid: the page's frame, and its clock.
import ./lens
import ./panel { Panel }
import ./play
import ./stage { Stage }

task keep_time {
  var last_frame = await Window.next_frame()
  loop {
    now = await Window.next_frame()

    // A hidden tab gets no frames, so a long gap counts as a short one.
    seconds = min(now - last_frame, 250.0) / 1000.0
    last_frame = now
    lens.follow(seconds, play.game.shift.spin * play.advance(seconds))
  }
}

view Page() {
  <main class="dark game">
    <header><h1>"Catch " <span>"on a Tumbling Asteroid"</span></h1></header>
    <Stage/>
    <Panel/>
  </main>
}
