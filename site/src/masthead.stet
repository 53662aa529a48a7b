// The bar along the top, and the roster that opens from it.
import icons { Icon }
import ./help { Help }
import ./modal { Modal }
import ./navigation { open_shift }
import ./planning
import ./rules/numbering { ShiftNumber, title_of }
import ./saved
import ./sound
import ./stars { StarRow }

pub view Masthead() {
  var shows_roster = false
  var shows_help = false

  <header>
    <h1>"The " <em>"Octopus"</em> " Shunting Yard"</h1>
    <nav aria-label="Shifts">
      <button
        class="icon"
        aria-label="Earlier shift"
        disabled={planning.number == 1}
        on.click={open_shift(planning.number - 1)}
      >
        <Icon name={icons.chevron_left}/>
      </button>
      <button id="shift" aria-haspopup="dialog" on.click={@shows_roster = true}>
        <ShiftLabel number={planning.number}/>
      </button>
      <button class="icon" aria-label="Later shift" on.click={open_shift(planning.number + 1)}>
        <Icon name={icons.chevron_right}/>
      </button>
    </nav>
    <button
      class="icon"
      aria-label={if sound.is_muted { "Turn sound on" } else { "Turn sound off" }}
      on.click={sound.toggle()}
    >
      <Icon name={if sound.is_muted { icons.volume_x } else { icons.volume_2 }}/>
    </button>
    <button on.click={@shows_help = true}>"How to play"</button>
  </header>
  if @shows_help { <Help on.close={@shows_help = false}/> }
  if @shows_roster { <Roster on.close={@shows_roster = false}/> }
}

view ShiftLabel(number: ShiftNumber) {
  <span class="title">"{number}. {title_of(number)}"</span>
  <StarRow earned={saved.logbook.stars(number)}/>
}

view Roster(on.close) {
  <Modal aria-label="The roster" on.close={on.close()}>
    <h2>"The roster"</h2>
    <div class="roster">
      for number in saved.logbook.shifts_on_offer() {
        <button
          aria-current={number == planning.number}
          on.click={
            open_shift(number)
            on.close()
          }
        >
          <ShiftLabel number={number}/>
        </button>
      }
    </div>
    <footer><button on.click={on.close()}>"Close"</button></footer>
  </Modal>
}
