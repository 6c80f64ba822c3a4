// The side panel: the shift's orders, sacks and bores, and the controls for a throw or a bore.
import icons { Icon }
import math { tau }
import ./aim { Aim, max_lean, max_power, min_power }
import ./bore { Spot, km_text }
import ./crew { Miner }
import ./keys { keep_arrows }
import ./lens
import ./outcome { time_text }
import ./peanut
import ./plane { vector }
import ./play
import ./roster { Result }
import ./shifts { Ore, max_spin }

pub view Panel() {
  <aside>
    // This takes the focus when the last bore's button goes.
    <div class="shift" tabindex="-1">
      <section class="briefing">
        <h2>{play.game.shift.title}</h2>
        <p>{play.game.shift.briefing}</p>
        <Figures/>
      </section>
      if play.game.shift.is_free_play() { <SpinSlider/> } else { <Orders/> }
      <Sacks/>
      <Bores/>
      <GravitySwitch/>
    </div>
    if play.game.is_finished() { <Result/> } else { <Controls/> }
  </aside>
}

view Figures() {
  <dl>
    <div><dt>"Throws"</dt><dd id="throws">{play.game.throws}</dd></div>
    if not play.game.shift.is_free_play() {
      <div><dt>"Par"</dt><dd>{play.game.shift.par}</dd></div>
    }
    <div>
      <dt>"Rock left"</dt>
      <dd id="rock-left">"{(play.game.rock.share_left() * 100.0).to_fixed(0)}%"</dd>
    </div>
  </dl>
}

view Name(miner: Miner) {
  <b style.color={miner.color}>{miner.title}</b>
}

view Nugget(ore: Ore) {
  <span class="nugget" style.background-color={ore.color}></span>
}

view Orders() {
  <section>
    <h3>"Orders"</h3>
    <ul id="orders">
      for i, order in play.game.shift.orders key i {
        <li class.done={play.game.is_filled(i)}>
          <Nugget ore={order.ore}/>
          <span>"{order.ore.title} for " <Name miner={order.miner}/></span>
          <small>
            if play.game.is_filled(i) {
              <Icon name={icons.check}/>
              "filled"
            } else {
              "under {order.ore.safe_speed} m/s"
            }
          </small>
        </li>
      }
    </ul>
  </section>
}

fn spin_text(spin: F64) -> Text {
  if spin == 0.0 { return "The rock is still." }
  "One turn in {time_text(tau / spin.abs())}, {if spin < 0.0 { "clockwise" } else { "counterclockwise" }}."
}

view SpinSlider() {
  <section>
    <h3>"Spin"</h3>
    <input
      type="range"
      aria-label="Spin"
      min={-max_spin}
      max={max_spin}
      step="0.02"
      disabled={play.flight_time is not none}
      value={play.game.shift.spin}
      on.input={play.set_spin(value)}
      on.keydown={keep_arrows(event)}
    />
    <p id="spin">{spin_text(play.game.shift.spin)}</p>
  </section>
}

view Sacks() {
  if play.game.sacks.all(sack => sack is :delivered(_)) { return }
  <section>
    <h3>"Sacks"</h3>
    <div id="sacks">
      for sack, pocket in play.game.shift.pockets key sack {
        if play.game.sacks[sack] is :delivered(_) { continue }
        <button
          class="small"
          aria-pressed={play.chosen_sack == sack}
          disabled={play.is_busy}
          on.click={play.choose(sack)}
        >
          <Nugget ore={pocket.ore}/>
          match play.game.sacks[sack] {
            :buried => "Dig {pocket.site.miner.title}'s {pocket.ore.name}"
            :held(miner) => "{miner.title} has {pocket.ore.name}"
            else => "In the air"
          }
        </button>
      }
    </div>
  </section>
}

view Bores() {
  if play.game.bores.is_empty() { return }
  <section>
    <h3>"Bores"</h3>
    <ul id="bores">
      for bore, spot in play.game.bores key bore {
        <li>
          <span>
            <b>"Bore {bore + 1}"</b>
            " at ({km_text(spot.center().x)}, {km_text(spot.center().y)})"
          </span>
          // The next bore moves up into this row, so the rest of a double click would fill it in
          // too.
          <button
            class="small"
            aria-label="Fill in bore {bore + 1}"
            disabled={not play.can_change_bores}
            on.click={if event.click_count <= 1 { play.fill_in(bore) }}
          >
            "Fill in"
          </button>
        </li>
      }
    </ul>
  </section>
}

view GravitySwitch() {
  <section>
    <label>
      <input
        type="checkbox"
        role="switch"
        checked={lens.shows_gravity}
        on.change={lens.toggle_gravity()}
      />
      "Show gravity"
    </label>
    if lens.shows_gravity {
      <p>
        "Needles turn orange where digging has changed the pull. "
        "The blue dashes are this throw as it would have flown before anyone dug."
      </p>
    }
  </section>
}

fn lean_text(lean: Int) -> Text {
  if lean == 0 { "straight up" } else { "{lean.abs()}° {if lean < 0 { "left" } else { "right" }}" }
}

fn next_step() -> Text {
  if play.flight_time is not none { return "In flight…" }
  if play.is_aiming { return "Throw" }
  sack = play.next_sack else return "All delivered"
  verb = if play.game.can_dig(sack) { "Dig out" } else { "Pick up" }
  "{verb} the {play.game.ore_of(sack).name}"
}

fn forecast_text() -> Text {
  if play.flight_time is some(time) { return "In the air for {time_text(time)}" }
  if play.refusal is some(refusal) { return refusal.reason() }
  if play.foreseen_outcome is some(outcome) { return outcome.prediction() }
  if play.forecast is not none {
    return "The forecast ends after {time_text(play.forecast_time)}."
  }

  "No sack is in hand."
}

// This takes the focus when the button that had it goes.
view Controls() {
  <section class="controls" tabindex="-1">
    if play.circle is some(spot) { <SpotSliders spot={spot}/> } else { <AimSliders/> }
    <p
      id="forecast"
      class.good={play.foreseen_outcome is some(:caught(_, _))}
      class.refused={play.refusal is not none}
      aria-live={if play.is_placing { "polite" } else { "off" }}
    >
      {forecast_text()}
    </p>
    <div class="buttons">
      if play.is_placing { <PlacingButtons/> } else { <ThrowingButtons/> }
    </div>
  </section>
}

view AimSliders() {
  <fieldset disabled={not play.is_aiming} on.keydown={keep_arrows(event)}>
    <label for="angle">"Angle"</label>
    <input
      id="angle"
      type="range"
      min={-max_lean}
      max={max_lean}
      aria-valuetext={lean_text(play.aim.lean)}
      value={play.aim.lean}
      on.input={play.set_aim(Aim { ..play.aim, lean: value })}
    />
    <span class="reading">{lean_text(play.aim.lean)}</span>
    <label for="speed">"Speed"</label>
    <input
      id="speed"
      type="range"
      min={min_power}
      max={max_power}
      aria-valuetext="{play.aim.speed().to_fixed(2)} m/s"
      value={play.aim.power}
      on.input={play.set_aim(Aim { ..play.aim, power: value })}
    />
    <span class="reading">"{play.aim.speed().to_fixed(2)} m/s"</span>
  </fieldset>
}

view SpotSliders(spot: Spot) {
  live center = spot.center()

  <fieldset on.keydown={keep_arrows(event)}>
    <SpotSlider
      name="Along"
      km={@center.x}
      on.slide={play.move_circle(Spot.nearest(vector(value, @center.y)))}
    />
    <SpotSlider
      name="Across"
      km={@center.y}
      on.slide={play.move_circle(Spot.nearest(vector(@center.x, value)))}
    />
  </fieldset>
}

view SpotSlider(name: Str, km: F64, on.slide: F64) {
  <label for="spot-{name}">{name}</label>
  <input
    id="spot-{name}"
    type="range"
    min={-peanut.outer_radius}
    max={peanut.outer_radius}
    step="0.1"
    aria-valuetext="{km_text(km)} km"
    value={km}
    on.input={on.slide(value)}
  />
  <span class="reading">"{km_text(km)} km"</span>
}

view ThrowingButtons() {
  if play.game.shift.max_bores > 0 {
    <button id="drill" disabled={not play.can_start_placing} on.click={play.start_placing()}>
      "Drill ({play.game.bores_left()} left)"
    </button>
  }

  <button id="put-back" disabled={not play.is_aiming} on.click={play.put_back()}>"Put back"</button>

  // A click changes what this does, so the rest of a double click would throw a sack unaimed.
  <button
    id="go"
    class="primary"
    aria-disabled={play.flight_time is not none}
    on.click={if event.click_count <= 1 { play.go_on() }}
  >
    {next_step()}
  </button>
}

view PlacingButtons() {
  <button on.click={play.cancel_placing()}>"Cancel"</button>

  // An Enter that's still held down from pressing Drill doesn't count.
  <button
    class="primary"
    autofocus
    aria-disabled={play.refusal is not none}
    on.keydown.enter={if event.repeat { event.prevent_default() }}
    on.click={play.drill_here()}
  >
    "Drill here"
  </button>
}
