// The rolling stock. Each piece faces right, with the rails at y = 0.
import ../rules/shift { Kind }

// A wagon is 44 wide, and centered on the origin.
pub view WagonArt(kind: Kind) {
  <g class="stock {kind.name}">
    <Load kind={kind}/>
    <path class="frame" d="M -21 -7 h 42"/>
    <circle class="wheel" cx="-12" cy="-3" r="3.6"/>
    <circle class="wheel" cx="12" cy="-3" r="3.6"/>
  </g>
}

view Load(kind: Kind) {
  match kind {
    :coral => {
      <path
        class="sprigs"
        d="M -10 -20 v -10 m 0 5 l -5 -4 M 0 -20 v -13 m 0 8 l 4 -5 m -4 3 l -4 -4 M 11 -20 v -9 m 0 5 l 4 -4"
      />
      <path class="body" d="M -19 -22 h 38 l -4 14 h -30 z"/>
    }
    :kelp => {
      <path
        class="sprigs"
        d="M -13 -20 q -4 -5 0 -8 t -1 -4 M -4 -20 q 4 -5 0 -8 t 1 -5 M 5 -20 q -4 -4 0 -7 t 0 -4 M 13 -20 q 4 -5 0 -8 t 1 -4"
      />
      <rect class="body" x="-19" y="-22" width="38" height="14" rx="1.5"/>
    }
    :ink => {
      <rect class="body" x="-5" y="-31" width="10" height="8" rx="2"/>
      <rect class="body" x="-19" y="-26" width="38" height="18" rx="9"/>
      <path class="gleam" d="M -12 -22 h 24"/>
    }
    :pearls => {
      for index, (x, y) in [(-4, -29), (4, -29), (-12, -24), (12, -24), (-4, -23), (4, -23)]
          key index {
        <circle class="pearl" cx={x} cy={y} r="4.5"/>
      }
      <path class="body" d="M -19 -22 h 38 v 7 q 0 7 -7 7 h -24 q -7 0 -7 -7 z"/>
    }
    :van => <path
      class="body"
      fill-rule="evenodd"
      d="M -19 -8 v -20 q 19 -7 38 0 v 20 z M -10 -10 h 20 v -16 h -20 z"
    />
    :cage => {
      <path class="body" d="M -19 -8 v -12 q 0 -11 11 -11 h 16 q 11 0 11 11 v 12 z"/>
      <path
        class="bars"
        d="M -12 -8 v -22 M -4 -8 v -23 M 4 -8 v -23 M 12 -8 v -22 M -19 -20 h 38"
      />
    }
  }
}

// A wagon by itself, for use in a line of text.
pub view WagonIcon(kind: Kind) {
  <svg class="wagon-icon" viewBox="-23 -36 46 38" aria-hidden="true"><WagonArt kind={kind}/></svg>
}

// The engine's rear coupling is where a wagon's would be.
pub view Engine() {
  <g class="stock engine" transform="translate(-22 0)">
    for puff in 0..3 {
      <circle class="steam" cx="45" cy="-38" r="5" style.animation-delay="{puff * -800}ms"/>
    }
    <path class="iron" d="M 42 -22 l -2 -12 h 10 l -2 12 z"/>
    <path class="trim" d="M 27 -23 v -2 a 4 4 0 0 1 8 0 v 2 z"/>
    <rect class="body" x="16" y="-24" width="37" height="16" rx="7"/>
    <rect class="body" x="3" y="-32" width="18" height="24" rx="1"/>
    <circle class="trim" cx="12" cy="-23" r="4.5"/>
    <path class="frame" d="M 1 -33 h 22 M 1 -7 h 52 l 4 6"/>
    <circle class="wheel" cx="13" cy="-5.5" r="6"/>
    <circle class="wheel" cx="31" cy="-3" r="3.6"/>
    <circle class="wheel" cx="43" cy="-3" r="3.6"/>
  </g>
}

pub view BufferStop() {
  <g class="stock buffer">
    <path class="frame" d="M 5 2 v -14 l 13 14"/>
    <rect class="body" y="-15" width="6" height="11" rx="1.5"/>
  </g>
}
