// A design's survival going by its parts, which is the product of their three shares.
import ./knowledge { Evidence }
import ./parts { Design, Part }
import ./survival { Curve }

pub data ByParts { design: Design, legs: Frozen<Curve>, joints: Frozen<Curve>, seat: Frozen<Curve> }

pub fn ByParts.new(parts: Map<Part, Evidence>, design: Design) -> ByParts {
  ByParts {
    design,
    legs: parts[design.legs].curve,
    joints: parts[design.joints].curve,
    seat: parts[design.seat].curve,
  }
}

// All three parts have been seen this far.
pub fn ByParts.reach(self) -> Int { min(@legs.reach, min(@joints.reach, @seat.reach)) }

// A part that isn't known this far counts at its last share, which is 1 if it's untried.
pub fn ByParts.share_at(self, sittings: Int) -> F64 {
  @legs.at(sittings).share * @joints.at(sittings).share * @seat.at(sittings).share
}

// The parts that could leave fewer standing than `share_at` says.
pub fn ByParts.unknown_at(self, sittings: Int) -> List<Part> {
  var unknown = List<Part>()
  if @share_at(sittings) == 0.0 { return unknown }
  if not @legs.is_known_at(sittings) { unknown.push(@design.legs) }
  if not @joints.is_known_at(sittings) { unknown.push(@design.joints) }
  if not @seat.is_known_at(sittings) { unknown.push(@design.seat) }
  unknown
}
