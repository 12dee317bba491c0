// The survival chart's arithmetic, which is the Kaplan-Meier estimate. A chair that was still
// standing when we stopped watching counts as a survivor up to that point, and not at all after it.
import ./parts { Slot }
import ./wear { Observation }

// Chairs of which the same has been seen. A shipment's survivors are one group, so a curve takes
// no longer for there being thousands of them.
pub data Group { seen: Observation, chairs: Int } where chairs >= 1

pub spec fn is_in_order(groups: [Group]) -> Bool {
  groups.is_sorted_by(group => group.seen.sittings)
}

// Makes each chair a group of its own.
pub fn in_order(seen: [Observation]) -> List<Group> {
  seen.map(chair => Group { seen: chair, chairs: 1 }).sorted_by(group => group.seen.sittings)
}

// A number of sittings at which some chair broke or was last seen. `at_risk` chairs got that far.
pub data Row { sittings: Int, at_risk: Int, broke: Int }

pub spec fn count_reaching(groups: [Group], sittings: Int) -> Int {
  groups.sum(group => if group.seen.sittings >= sittings { group.chairs } else { 0 })
}

pub spec fn count_breaking(groups: [Group], sittings: Int) -> Int {
  groups.sum(group => {
    if group.seen.sittings == sittings and group.seen.broken is not none { group.chairs } else { 0 }
  })
}

// Of those, the ones in which this part broke.
pub spec fn count_blaming(groups: [Group], sittings: Int, slot: Slot) -> Int {
  groups.sum(group => {
    if group.seen.sittings == sittings and group.seen.broken == slot { group.chairs } else { 0 }
  })
}

pub fn risk_table(groups: [Group]) -> List<Row> {
  proved require is_in_order(groups)
  claim every row in result { row.at_risk == count_reaching(groups, row.sittings) }

  claim every row in result { row.broke == count_breaking(groups, row.sittings) }

  claim every group in groups {
    any row in result { row.sittings == group.seen.sittings }
  }

  claim every i in 1..result.size { result[i - 1].sittings < result[i].sittings }

  var rows = List<Row>(), at_risk = groups.sum(group => group.chairs)
  for at, group in groups {
    invariant if at == 0 {
      rows.is_empty()
    } else {
      rows.size > 0 and rows[rows.size - 1].sittings == groups[at - 1].seen.sittings
    }

    invariant every j in 0..rows.size {
      every i in 0..j { rows[i].sittings < rows[j].sittings }
    }

    invariant at_risk == groups[at..].sum(later => later.chairs)
    invariant every row in rows { row.at_risk == count_reaching(groups, row.sittings) }
    invariant every row in rows { row.broke == count_breaking(groups[..at], row.sittings) }
    invariant every done in groups[..at] {
      any row in rows { row.sittings == done.seen.sittings }
    }

    sittings = group.seen.sittings
    if rows.is_empty() or rows[rows.size - 1].sittings < sittings {
      prove count_reaching(groups[..at], sittings) == 0
      prove count_reaching(groups[at..], sittings) == at_risk
      prove count_breaking(groups[..at], sittings) == 0
      rows.push(Row { sittings, at_risk, broke: 0 })
    }

    if group.seen.broken is not none { rows[rows.size - 1].broke += group.chairs }
    at_risk -= group.chairs
  }

  rows
}

// The share of chairs still standing, from 0 to 1, and the range that it could plausibly be in.
pub data Estimate { share: F64, low: F64, high: F64 }

// A level stretch of the curve. `at_end` is the estimate after exactly `to` sittings, where the
// chairs that broke there have gone, and those that were stopped there still count. `at_risk`
// chairs got that far.
pub data Step { from: Int, to: Int, at_risk: Int, standing: Estimate, at_end: Estimate }

// `last` is the estimate at `reach`, which is the most sittings that any chair has had.
pub data Curve { steps: List<Step>, reach: Int, last: Estimate }

pub fn Curve.new(seen: [Observation]) -> Curve { Curve.of_groups(in_order(seen)) }

pub fn Curve.of_groups(groups: [Group]) -> Curve {
  proved require is_in_order(groups)

  var steps = List<Step>(), reach = 0, last = Estimate { share: 1.0, low: 0.0, high: 1.0 }
  for row in risk_table(groups) {
    // This is Peto's effective sample size, which falls as tests are stopped.
    evidence = F64(row.at_risk) / last.share
    surviving = F64(row.at_risk - row.broke) / F64(row.at_risk)
    standing = last.next(last.share, evidence)
    last = standing.next(last.share * surviving, evidence)
    steps.push(Step { from: reach, to: row.sittings, at_risk: row.at_risk, standing, at_end: last })
    reach = row.sittings
  }

  Curve { steps, reach, last }
}

// Past the longest test there's no evidence, so every chair might be broken.
pub fn Curve.at(self, sittings: Int) -> Estimate {
  if sittings > @reach { return Estimate { ..@last, low: 0.0 } }
  step = @step_at(sittings) else return @last
  if sittings < step.to { step.standing } else { step.at_end }
}

pub fn Curve.chairs_reaching(self, sittings: Int) -> Int { @step_at(sittings)?.at_risk else 0 }

fn Curve.step_at(self, sittings: Int) -> Step? {
  @steps.get(@steps.partition_point(step => step.to < sittings))
}

// Once every chair has broken, it's known that none stands at any later sitting.
pub fn Curve.is_known_at(self, sittings: Int) -> Bool { sittings <= @reach or @last.share == 0.0 }

// This many standard deviations either way make an 80% interval.
const deviations = 1.2816

// Puts Wilson's interval around a later share, which was seen in so many chairs. Fewer chairs widen
// it, but only downward, since no chair mends itself.
fn Estimate.next(self, share: F64, chairs: F64) -> Estimate {
  doubt = deviations * deviations / chairs
  middle = (share + doubt / 2.0) / (1.0 + doubt)
  spread = (doubt * share * (1.0 - share) + doubt * doubt / 4.0).sqrt() / (1.0 + doubt)
  Estimate {
    share,
    low: (middle - spread).clamp(0.0, share),
    high: (middle + spread).clamp(share, @high),
  }
}
