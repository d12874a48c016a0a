// Finds which biases an airport's cases rule out.
import ./bias { Bias, max_bias }
import ./faults { Fault }
import ./fraction { Fraction }
import ./odds { Gains }
import ./ranks { Case }
import ./ratio { Ratio }

// The bias is above `lower` and below `upper`. Either is none if no bias on that side is ruled out.
pub data Limits { lower: Bias?, upper: Bias? }

pub fn Limits.allow(self, knots: Bias) -> Bool {
  (@lower is none or @lower is some(lower) and lower < knots)
    and (@upper is none or @upper is some(upper) and knots < upper)
}

// Lists the biases between the limits, from the lowest.
pub fn Limits.allowed(self) -> List<Bias> {
  claim every knots: Bias { result.has(knots) == @allow(knots) }

  var biases = List<Bias>()
  for knots in -max_bias..max_bias + 1 {
    if @allow(knots) { biases.push(knots) }
  }

  biases
}

// Whether the fault's exact chance passes the threshold once this bias is taken out.
pub spec fn passes_at(fault: Fault, cases: [Case], knots: Int, threshold: Ratio) -> Bool {
  faults.exact_chance(fault, bias.without(cases, knots)).is_at_most(threshold)
}

// Each bias at a limit or beyond it leaves a lean whose exact chance passes the threshold.
pub spec fn Limits.are_sound(self, cases: [Case], threshold: Ratio) -> Bool {
  (if @lower is some(lower) {
    every knots in -250..=lower { passes_at(:biased_high, cases, knots, threshold) }
  })
    and if @upper is some(upper) {
      every knots in upper..=250 { passes_at(:biased_low, cases, knots, threshold) }
    }
}

pub fn find(cases: [Case], threshold: Fraction) -> Limits {
  require cases.size >= 1
  claim result.are_sound(cases, threshold.ratio())

  Limits {
    lower: end_of_run(:biased_high, -1, cases, threshold),
    upper: end_of_run(:biased_low, 1, cases, threshold),
  }
}

// The sign of the biases that a run starts from.
type Side = Int where it == -1 or it == 1

// Works inward from one end, and returns the last bias in the unbroken run that leaves the fault
// declared. Ties change with the bias, so a run can break and resume, and a binary search could
// step over the break.
fn end_of_run(fault: Fault, side: Side, cases: [Case], threshold: Fraction) -> Bias? {
  require cases.size >= 1
  claim every knots in -250..=250 {
    if result is some(end) and side * knots >= side * end {
      passes_at(fault, cases, knots, threshold.ratio())
    }
  }

  var last: Bias? = none, passed = List<Gains>()
  for distance in reverse -max_bias..max_bias + 1 {
    invariant if last is some(end) { side * end == distance } else { distance == max_bias + 1 }
    invariant passed.is_empty() or odds.exact_tail(passed).is_at_most(threshold.ratio())
    invariant every earlier in -250..=250 {
      if side * earlier >= distance { passes_at(fault, cases, earlier, threshold.ratio()) }
    }

    knots = side * distance
    draws = faults.draws_for(fault, bias.take_out(cases, knots))

    // Most steps change no rank, and so need no count.
    if draws != passed and not odds.tail_passes(draws, threshold) { break }
    (last, passed) = (knots, draws)
  }

  last
}
