// A row of chairs in the place that bought them.
import ../rules/market { Market }
import ../rules/parts { Design, Slot }
import ./chair { Chair }

// `chairs` has each chair's broken part, if it has one. There's room for ten.
pub view Scene(market: Market, design: Design, chairs: List<Slot?>) {
  <svg class="scene {market.name}" viewBox="0 0 900 170" aria-hidden="true">
    <rect class="wall" width="900" height="135"/>
    <rect class="floor" y="135" width="900" height="35"/>
    match market {
      :homes => <LivingRoom/>
      :cafes => <Cafe/>
      :schools => <Classroom/>
    }
    for i, broken in chairs key i {
      <g transform="translate({58 + 88 * i} 160) scale({if market == :cafes and i % 2 == 1 { -0.8 } else { 0.8 }} 0.8)">
        <Chair design={design} broken={broken}/>
      </g>
    }
  </svg>
}

view LivingRoom() {
  for x in [90, 640] {
    <g transform="translate({x} 16)">
      <rect class="glass" width="160" height="72"/>
      <path class="line" d="M80 0v72M0 36h160M-18 -2h196"/>
      <path class="red" d="M-12 -2h44q-4 44 -26 84h-18zM172 -2h-44q4 44 26 84h18z"/>
    </g>
  }
  for i in 0..3 {
    <path
      class="green"
      transform="translate({318 + 48 * i} {58 - 13 * i})"
      d="M0 0l12 -2l-4 -17l14 15l8 -5l9 3l-7 2q-10 14 -32 4z"
    />
  }
  <path class="line" d="M545 0v30"/>
  <circle class="white" cx="545" cy="55" r="7"/>
  <path class="yellow" d="M515 54q30 -48 60 0z"/>
}

view Cafe() {
  for x in [40, 580] { <rect class="glass" x={x} y="24" width="280" height="84"/> }
  for i in 0..20 {
    <path class={if i % 2 == 0 { "red" } else { "white" }} d="M{45 * i} -2h45v20q-22.5 24 -45 0z"/>
  }
  <rect class="green" x="350" y="38" width="200" height="34" rx="17"/>
  <text x="450" y="61">"Café Derrière"</text>
  for i in 0..5 {
    <g transform="translate({102 + 176 * i} 100)">
      <path class="line" d="M0 0v48m-12 0h24"/>
      <path class="white" d="M-26 0h52v4h-52zM-6 -9h11l-2 9h-7z"/>
    </g>
  }
}

view Classroom() {
  <rect class="yellow" x="234" y="8" width="432" height="84" rx="3"/>
  <rect class="green" x="240" y="14" width="420" height="72"/>
  for y in [38, 62] {
    <text x="450" y={y}>"I must not lean back on my chair."</text>
  }
  <rect class="glass" x="40" y="14" width="140" height="76"/>
  <path class="line" d="M87 14v76M133 14v76M40 52h140"/>
  <circle class="white" cx="780" cy="40" r="24"/>
  <path class="line" d="M777 22l3 18h12"/>
}
