// The check on answers that have no round trip. Each is worked out a second time, and nudged at
// every step by more than rounding would move it. If that makes next to no difference, the answer
// stands. Otherwise it's only in doubt, since its own arithmetic may have been exact. So it's
// worked out once more with twice the digits, which is much slower, and judged against that.
import ./matrix { Matrix }
import ./problem { Problem }

// The error that's allowed, unless the caller's tolerance is larger.
const error_limit = 1e-6

// Two runs can have much the same error by chance, so they must agree far within the limit.
const beyond_doubt = 1e-8

// A trace that has drifted by this much is missing most of an eigenvalue.
const lost_eigenvalue = 0.5

// Twice the digits stay accurate for at least this many squarings after floats have lost theirs.
const head_start = 24

pub spec fn is_allowed(error: F64, tolerance: F64) -> Bool { error <= 1e-6 or error <= tolerance }

pub fn accept(error: F64, tolerance: F64) fails Problem {
  claim succeeds == is_allowed(error, tolerance)
  claim succeeds or fails :ruined_by_rounding(_)

  // This is written so that a NaN fails.
  if not (error <= error_limit or error <= tolerance) { fail :ruined_by_rounding(error) }
}

// A nudge is at least 16 times an entry's last digit. Fewer squarings magnify the later ones, so
// those are larger. Terms that cancel exactly are then unlikely to do so again by chance.
pub fn nudge(edit power: Matrix, squarings_left: Int) {
  power.shake(16.0 * F64.epsilon() + 1e-12.ldexp(-squarings_left), seed: squarings_left)
}

// One way of working out an answer.
pub data Run {
  value: Matrix,
  // A stepped system's b. Each column has a scale of its own, since they can be in different units.
  inputs: Matrix = Matrix.zero(0, 0),
  // The trace of each power on the way. That's the sum of its eigenvalues, in any units.
  traces: List<F64>,
}

fn Run.is_finite(self) -> Bool { @value.is_finite() and @inputs.is_finite() }

// Estimates the answer's largest error, as a share of the true answer's largest entry. An answer
// that has overflowed has no error, unless that's because of rounding.
pub inline fn Run.error(self, nudged: Run, precise: fn() -> Run) -> F64 {
  doubt = max(@miss(nudged), drift(@traces, nudged.traces))
  if doubt <= beyond_doubt { doubt } else { @error_against(precise()) }
}

fn Run.error_against(self, precise: Run) -> F64 {
  if not @is_finite() {
    return if precise.is_finite() { F64.infinity() } else { 0.0 }
  }

  // Rounding can make an eigenvalue of 1 fade to zero. After enough squarings the same happens with
  // twice the digits, so the two answers agree, and only their traces show that one faded first.
  early_drift = drift(@traces[..max(@traces.size - head_start, 0)], precise.traces)
  error = if early_drift <= lost_eigenvalue { @miss(precise) } else { max(@miss(precise), 1.0) }
  if error.is_nan() { F64.infinity() } else { error }
}

fn Run.miss(self, other: Run) -> F64 {
  if not @is_finite() { return 0.0 }
  var worst = share(@value.minus(other.value).largest_entry(), other.value.largest_entry())
  for input in 0..@inputs.width {
    var gap = 0.0, largest = 0.0
    for i, row in other.inputs.rows {
      gap = max(gap, (@inputs.at(i, input) - row[input]).abs())
      largest = max(largest, row[input].abs())
    }

    worst = max(worst, share(gap, largest))
  }

  worst
}

// Below the smallest normal float, an answer has faded to zero, and can't keep its digits.
fn share(gap: F64, largest: F64) -> F64 { gap / max(largest, F64.smallest_normal()) }

// How far apart the traces came, until either run overflowed.
fn drift(traces: [F64], others: [F64]) -> F64 {
  var worst = 0.0
  for k, trace in traces {
    other = others.get(k) else break
    gap = (trace - other).abs() / max(other.abs(), 1.0)
    if not gap.is_finite() { break }
    worst = max(worst, gap)
  }

  worst
}
