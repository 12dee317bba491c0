// A chair seen from the side. It stands on the origin and faces right, and its seat is 50 high.
// It's in four pieces, which chair.css throws about when a part breaks.
import ../rules/parts { Design, Part, Slot }

pub view Chair(design: Design, broken: Slot? = none) {
  <g class="chair" data-broken={broken?.name}>
    <g class="rear-leg"><g transform="scale(-1 1)"><Leg part={design.legs}/></g></g>
    <g class="front-leg"><Leg part={design.legs}/></g>
    <g class="backrest"><Backrest part={design.seat}/></g>
    <g class="cushion">
      <Rail part={design.joints}/>
      <Cushion part={design.seat}/>
    </g>
  </g>
}

pub view Portrait(design: Design) {
  <svg class="portrait" viewBox="-48 -112 90 118" role="img" aria-label={design.label()}>
    <ellipse class="shadow" rx="38" ry="4"/>
    <Chair design={design}/>
  </svg>
}

pub view PartIcon(part: Part) {
  match part.slot {
    :legs => <svg viewBox="-34 -46 68 50" aria-hidden="true">
      <g transform="scale(-1 1)"><Leg part={part}/></g>
      <Leg part={part}/>
    </svg>
    :joints => <svg viewBox="-28 -61 56 41" aria-hidden="true"><Rail part={part}/></svg>
    :seat => <svg viewBox="-52 -110 96 70" aria-hidden="true">
      <Backrest part={part}/>
      <Cushion part={part}/>
    </svg>
  }
}

view Leg(part: Part) {
  match part {
    :pine => <g>
      <path class="pine" d="M15 -42h7l3 42h-6z"/><circle class="dot" cx="20" cy="-19" r="1.2"/>
    </g>
    :oak => <path
      class="oak"
      d="M14 -42h9v9l-2 2q6 6 0 14l2 2l-2 2v9l2 4h-9l2 -4v-9l-2 -2l2 -2q-6 -8 0 -14l-2 -2z"
    />
    :steel => <path class="steel" d="M0 -39h12q9 0 11 9l6 30h-5l-6 -29q-1 -5 -6 -5h-12z"/>
    :hairpin => <path class="wire" d="M10 -40l15 38q2 2 3 -1l-6 -37"/>
    else => <path class="enamel" d="M0 -40h15q-12 5 -12 19q0 16 22 18v3h-25"/>
  }
}

view Rail(part: Part) {
  <rect class="beech" x="-24" y="-46" width="48" height="9" rx="1.5"/>
  <g transform="translate(-17 -41.5) scale(-1 1)"><Joint part={part}/></g>
  <g transform="translate(17 -41.5)"><Joint part={part}/></g>
}

view Joint(part: Part) {
  match part {
    :glue => <path class="enamel" d="M-6 0q6 -4 12 0v6q-2 3 -4 0v4q-2 4 -4 0v-5q-4 2 -4 -5z"/>
    :bolts => <g>
      <path class="steel" d="M-5 0l2.5 -4.3h5l2.5 4.3l-2.5 4.3h-5z"/><circle class="dot" r="1.3"/>
    </g>
    :dovetail => <path class="oak" d="M7 -4.5v9h-3v-3l-9 2v-7l9 2v-3z"/>
    :brass => <path class="brass" d="M-9 -3h15v14h-6v-4q0 -4 -4 -4h-5z"/>
    else => <rect class="plastic" x="-6" y="-3.5" width="13" height="10" rx="4"/>
  }
}

view Cushion(part: Part) {
  match part {
    :plywood => <path class="ply" d="M-27 -51h46q9 0 11 7l-4 1q-2 -3 -7 -3h-46z"/>
    :cane => <g>
      <rect class="cane" x="-27" y="-53" width="56" height="7" rx="3.5"/>
      <path class="weave" d="M-22 -49.5h48"/>
    </g>
    :leather => <rect class="leather" x="-27" y="-58" width="57" height="12" rx="6"/>
    :shell => <path class="fiberglass" d="M-27 -64q16 12 48 10q9 0 11 7l-8 1h-36q-13 0 -15 -18z"/>
    else => <g>
      <rect class="vinyl" x="-28" y="-61" width="60" height="15" rx="7.5"/>
      <path class="glint" d="M6 -56.5h17"/>
    </g>
  }
}

view Backrest(part: Part) {
  match part {
    :plywood => <g>
      <path class="beech" d="M-25 -47l-8 -46h5l8 46z"/>
      <rect class="ply" x="-17" y="-106" width="11" height="28" rx="5" transform="rotate(-9)"/>
    </g>
    :cane => <g transform="rotate(-9 -22 -48)">
      <path class="oak" d="M-25 -48v-18h5v18z"/>
      <ellipse class="oak" cx="-22" cy="-84" rx="11" ry="21"/>
      <ellipse class="cane" cx="-22" cy="-84" rx="7" ry="17"/>
      <path class="weave" d="M-25.5 -94v21M-22 -99v30M-18.5 -94v21"/>
    </g>
    :leather => <g transform="rotate(-9 -22 -48)">
      <rect class="leather" x="-31" y="-106" width="16" height="58" rx="8"/>
      for y in [-95, -82, -69] { <circle class="brass" cx="-22" cy={y} r="1.8"/> }
    </g>
    :shell => <path
      class="fiberglass"
      d="M-22 -50q-10 -10 -15 -48q2 -8 8 -2q8 16 9 28q1 10 12 18z"
    />
    else => <g>
      for i in 0..3 {
        <g transform="translate({-24 - 3 * i} {-66 - 15 * i})">
          <circle class="vinyl" r="10"/>
          <path class="glint" d="M0 -6q4 0 5 4"/>
        </g>
      }
    </g>
  }
}
