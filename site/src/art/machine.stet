// The sitting machine itself, drawn around a chair that stands on the origin.
import ../rules/parts { Design, Slot }
import ./chair { Chair }

// `number` also puts neighboring machines out of step. An empty one shows a faint chair.
pub view Machine(number: Int, design: Design, is_empty: Bool, broken: Slot?, is_sitting: Bool) {
  <svg class="machine" class.sitting={is_sitting} viewBox="-66 -196 138 202" aria-hidden="true">
    <path class="girder" d="M-62 0v-178h7v178zM61 0v-178h7v178z"/>
    <rect class="girder" x="-65" y="0" width="136" height="5" rx="2"/>
    <g class="sample" class.unloaded={is_empty} style.animation-delay="{number * -170}ms">
      <Chair design={design} broken={broken}/>
    </g>
    <rect class="chrome" x="4" y="-170" width="12" height="44"/>
    <g transform="translate(10 0)">
      <g class="ram" style.animation-delay="{number * -170}ms"><RearEnd/></g>
    </g>
    <rect class="girder" x="-65" y="-184" width="136" height="11" rx="3"/>
    <rect class="motor" x="-12" y="-194" width="44" height="32" rx="6"/>
    <text x="10" y="-172">"{number}"</text>
    <circle class="lamp" class.alarm={broken is not none} cx="-38" cy="-178.5" r="7"/>
    if broken is some(slot) {
      <text class="crash" x="4" y="-84" transform="rotate(-7)">{noise(slot)}</text>
    }
  </svg>
}

table noise(slot: Slot) -> Str {
  :legs   => "SNAP!"
  :joints => "CLUNK!"
  :seat   => "FLUMP!"
}

view RearEnd() {
  <rect class="chrome" x="-3.5" y="-182" width="7" height="36"/>
  <path class="casing" d="M-20 -142c-15 14 -15 38 5 38q11 0 15 -8q4 8 15 8c20 0 20 -24 5 -38z"/>
  <path class="seam" d="M0 -112v-17"/>
  <path class="rivets" d="M-17 -135h35"/>
  <path class="pockets" d="M-22 -128h14v10l-7 4l-7 -4zM8 -128h14v10l-7 4l-7 -4z"/>
  <rect class="belt" x="-22" y="-149" width="44" height="8" rx="3"/>
}
