// The geometry of the charts. Both axes run from 0 to 100, with y pointing down.
import ../rules/by_parts { ByParts }
import ../rules/survival { Curve, Step }

// Returns a round number, of which `count` are enough to reach `most`.
pub fn tick_size(most: Int, count: Int) -> Int {
  require count >= 1
  claim result * count >= most and result > 0

  var power = 1_000
  loop {
    for digit in [1, 2, 3, 4, 5, 6, 8] {
      if digit * power * count >= most { return digit * power }
    }

    power *= 10
  }
}

pub fn across(amount: Int, width: Int) -> F64 { (100.0 * F64(amount) / F64(width)).round_to(2) }

pub fn down(share: F64) -> F64 { (100.0 - 100.0 * share).round_to(2) }

// Customers can give a curve thousands of steps. This leaves out those that lie within one
// thousandth of the chart's width, which are too narrow to see.
fn visible_steps(curve: Curve, width: Int) -> List<Step> {
  grain = width / 1_000
  curve.steps.filter(step => step.from / grain < step.to / grain or step.to == curve.reach)
}

pub fn staircase(curve: Curve, width: Int) -> Text {
  var path = "M0 0"
  for step in visible_steps(curve, width) {
    path += "V{down(step.standing.share)}H{across(step.to, width)}"
  }

  path + "V{down(curve.last.share)}"
}

// This steps down wherever one of the parts does, and ends where the first of them isn't known.
pub fn staircase_by_parts(parts: ByParts, width: Int) -> Text {
  reach = parts.reach()
  steps = visible_steps(parts.legs, width)
    + visible_steps(parts.joints, width)
    + visible_steps(parts.seat, width)
  var path = "M0 0", from = 0
  for to in steps.map(step => step.to).sorted() {
    if not (from < to <= reach) { continue }
    path += "V{down(parts.share_at(to - 1))}H{across(to, width)}"
    from = to
  }

  path + "V{down(parts.share_at(reach))}"
}

// The area between a curve's high and low estimates.
pub fn band(curve: Curve, width: Int) -> Text {
  steps = visible_steps(curve, width)
  var path = "M0 0"
  for step in steps {
    path += "V{down(step.standing.high)}H{across(step.to, width)}"
  }

  for step in reverse steps {
    path += "V{down(step.standing.low)}H{across(step.from, width)}"
  }

  path + "Z"
}

expect tick_size(20_000, 5) == 4_000 and tick_size(40_001, 5) == 10_000
