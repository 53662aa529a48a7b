// The controls for choosing each wagon's siding and push.
import icons { Icon }
import widgets/tabs
import ../picture/stock { WagonIcon }
import ../planning
import ../playback
import ../rules/aim { aims_of }
import ../rules/forecast { Forecast }
import ../rules/shift { hardest_push, list_text, push_speed, softest_push }
import ../rules/tracks { Siding }
import ../rules/units { meter, speed_text }
import ../rules/verdict { verdict_on }

pub view PlanDesk() {
  <tabs.Tabs
    id="wagons"
    class="string"
    aria-label="Wagons, in the order that they go over the hill"
    items={List.filled_by(planning.aims.size, place => Int(place))}
    selected={Int(planning.selected)}
    on.select={planning.select(value)}
  >
    view label(place) { <WagonCard place={place}/> }
  </tabs.Tabs>
  if playback.run is not none {
    <p class="legend">"Each card says how its wagon did in the last run."</p>
  }
  <div class="controls">
    <tabs.Panel id="wagons" class="aiming">
      <SidingChoice/>
      <PushChoice/>
    </tabs.Panel>
    <GoButton/>
  </div>
  <Orders/>
}

view WagonCard(place: Int) {
  kind = planning.shift.arrivals.get(place) else return
  aim = planning.aims[place]

  <WagonIcon kind={kind}/>
  <b class="name">"{planning.lineup.string[place]} {kind.label}"</b>
  <span class="shove">
    if aim.siding is some(siding) {
      "{siding.letter()} · {speed_text(push_speed(aim.push))}"
    } else {
      "No siding"
    }
  </span>
  <LastResult place={place}/>
}

// This fades once the wagon's aim has been changed, since it may no longer hold.
view LastResult(place: Size) {
  run = playback.run else return
  verdict = verdict_on(run.lineup.standing.size + place, run, playback.report else return)
  is_stale = planning.aims[place] != aims_of(run)[place]

  <span
    class="verdict"
    class.good={verdict == :coupled}
    class.trouble={verdict.is_trouble()}
    class.stale={is_stale}
  >
    {verdict.text()}
  </span>
}

view SidingChoice() {
  <div class="choice" role="group" aria-label="Siding">
    <p><b>"Siding"</b>" for wagon {planning.lineup.string[planning.selected]}"</p>
    <div class="sidings">
      for siding in Siding.all {
        <button
          class.ordered={planning.shift.order_on(siding) is not none}
          aria-label="Siding {siding.letter()}"
          aria-pressed={planning.aim.siding == siding}
          on.click={planning.set_siding(siding)}
        >
          {siding.letter()}
        </button>
      }
    </div>
  </div>
}

view PushChoice() {
  live push: Int = planning.aim.push
  live speed = speed_text(push_speed(planning.aim.push))
  live forecast = Forecast(planning.kind, planning.aim.push)

  <div class="choice push">
    <p>
      <b>"Push {@speed}"</b>
      <span class="forecast">
        " gentle from {@forecast.gentle_from.ceil_div(meter)} to {@forecast.stop / meter} m in still air"
      </span>
    </p>
    <div class="slider">
      <button class="icon" aria-label="Softer" on.click={planning.set_push(@push - 1)}>
        <Icon name={icons.minus}/>
      </button>
      <input
        type="range"
        aria-label="Push"
        aria-valuetext={@speed}
        min={softest_push}
        max={hardest_push}
        value={@push}
        on.input={planning.set_push(value)}
      />
      <button class="icon" aria-label="Harder" on.click={planning.set_push(@push + 1)}>
        <Icon name={icons.plus}/>
      </button>
    </div>
  </div>
}

// One button leads through the wagons that have no siding, and then releases them.
view GoButton() {
  if planning.plan is none {
    <button
      class="go primary"
      disabled={planning.aim.siding is none}
      on.click={planning.select_unaimed()}
    >
      "Next wagon"<Icon name={icons.arrow_right}/>
    </button>
  } else {
    <button class="go primary" on.click={playback.release()}>
      <Icon name={icons.play}/>"Release the string"
    </button>
  }
}

view Orders() {
  <div class="orders">
    <span id="orders">"Orders, from the engine back"</span>
    <ul aria-labelledby="orders">
      for order in planning.shift.orders {
        <li>
          <b class="letter">{order.siding.letter()}</b>
          " {list_text(order.wagons)} "
          <small>"at {order.engine / meter} m"</small>
        </li>
      }
    </ul>
  </div>
}
