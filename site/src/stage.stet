// The two pictures, and the switch between their points of view.
import browser
import icons { Icon }
import page
import ./camera { Viewpoint }
import ./lens { Picture }
import ./plane { vector }
import ./play
import ./pointer
import ./scene
import ./tags { Area }

fn keep_painting(canvas: HTMLCanvasElement, picture: Picture) {
  pen = canvas.get_context("2d") else return
  loop {
    size = vector(F64(canvas.client_width), F64(canvas.client_height))
    sharpness = min(window.device_pixel_ratio, 2.0)
    width = (size.x * sharpness).to_int_clamped(1, 8192)
    height = (size.y * sharpness).to_int_clamped(1, 8192)
    if canvas.width != width { canvas.width = width }
    if canvas.height != height { canvas.height = height }
    pen.set_transform(sharpness, 0, 0, sharpness, 0, 0)
    controls = if picture == :large { controls_over(canvas) } else { [] }
    scene.paint(pen, lens.camera_for(picture, size), picture, controls)
    _ = await Window.next_frame()
  }
}

fn controls_over(canvas: HTMLCanvasElement) -> List<Area> {
  corner = canvas.get_bounding_client_rect()
  [".viewpoints", ".inset", ".commentary"].filter_map(selector => {
    box = try page.rect(selector)
    half = vector(box.width, box.height) / 2.0
    Area { center: vector(box.x - corner.x, box.y - corner.y) + half, half }
  })
}

fn title_of(viewpoint: Viewpoint) -> Text {
  match viewpoint {
    :miner => "{play.miner.title}'s view"
    :space => "From space"
  }
}

fn hint() -> Text {
  if play.flight_time is not none { return "" }
  if play.is_placing {
    return "Tap or drag to place the bore, and then press Drill here."
  }

  if play.is_aiming and play.can_start_placing {
    return "Drag anywhere to aim. Drill takes away rock, to weaken the pull or to open a tunnel."
  }

  if play.is_aiming {
    return "Drag anywhere to aim. A sack can be caught in a ring, where its dots are green."
  }

  if play.game.sacks.has(:buried) { return "Tap a glowing pocket of ore to dig it out." }
  "Tap a miner to take up their sack."
}

pub view Stage() {
  <div class="stage">
    <canvas
      id="large"
      class.aiming={play.is_aiming}
      role="img"
      aria-label="The asteroid. {title_of(lens.viewpoint)}."
      on.mount={await keep_painting(element, :large)}
      on.pointerdown={pointer.press(event)}
      on.pointermove={pointer.move(event)}
      on.pointerup={pointer.lift(event)}
      on.pointercancel={pointer.cancel(event)}
    ></canvas>
    <div class="segmented viewpoints" role="group" aria-label="Point of view">
      for viewpoint in Viewpoint.all {
        <button aria-pressed={lens.viewpoint == viewpoint} on.click={lens.look_from(viewpoint)}>
          <Icon name={if viewpoint == :space { icons.orbit } else { icons.person_standing }}/>
          {title_of(viewpoint)}
        </button>
      }
    </div>
    <button
      class="plain inset"
      aria-label="Swap the views"
      on.click={lens.look_from(lens.viewpoint.other())}
    >
      <canvas
        id="small"
        aria-hidden="true"
        on.mount={await keep_painting(element, :small)}
      ></canvas>
      <span>{title_of(lens.viewpoint.other())}</span>
    </button>
    <footer>
      <Commentary/>
    </footer>
  </div>
}

view Commentary() {
  <div class="commentary">
    <p id="news" role="status">
      if play.news.is_empty() or play.is_placing { {hint()} } else { {play.news} }
    </p>
    if play.flight_time is not none {
      <button aria-pressed={play.is_hurried} on.click={play.toggle_hurry()}>
        <Icon name={icons.fast_forward}/>
        "Fast forward"
      </button>
    } else if play.can_replay {
      <button on.click={play.replay()}><Icon name={icons.play}/>"Replay"</button>
    }
  </div>
}
