// The check on answers that have no round trip. Each is worked out a second time, and nudged at
// every step by more than rounding would move it. If that makes next to no difference, the answer
// stands. Otherwise it's only in doubt, since its own arithmetic may have been exact. So it's
// worked out once more with twice the digits, which is much slower, and judged against that.
import ./matrix { Matrix }
import ./problem { Problem }

// The error that's allowed, unless the caller's tolerance is larger.
const error_limit = 1e-6

// Two runs can have much the same error by chance, so they must agree far within the limit.
const beyond_doubt = 1e-8

// A trace that has drifted by this much is missing most of an eigenvalue.
const lost_eigenvalue = 0.5

// Twice the digits stay accurate for at least this many squarings after floats have lost theirs.
const head_start = 24

pub spec fn is_allowed(error: F64, tolerance: F64) -> Bool { error <= 1e-6 or error <= tolerance }

pub fn accept(error: F64, tolerance: F64) fails Problem {
  claim succeeds == is_allowed(error, tolerance)
  claim succeeds or fails :ruined_by_rounding(_)

  // This is written so that a NaN fails.
  if not (error <= error_limit or error <= tolerance) { fail :ruined_by_rounding(error) }
}

// One way of working out an answer, and the trace of each power on the way to it. A trace is the
// sum of the eigenvalues, whatever units the states are in.
pub data Run { value: Matrix, traces: List<F64> }

// Estimates the answer's largest error, as a share of the true answer's largest entry. An answer
// that has overflowed has no error, unless that's because of rounding.
pub inline fn Run.error(self, nudged: Run, precise: fn() -> Run) -> F64 {
  doubt = max(@miss(nudged), drift(@traces, nudged.traces))
  if doubt <= beyond_doubt { doubt } else { @error_against(precise()) }
}

fn Run.error_against(self, precise: Run) -> F64 {
  if not @value.is_finite() {
    return if precise.value.is_finite() { F64.infinity() } else { 0.0 }
  }

  // Rounding can make an eigenvalue of 1 fade to zero. After enough squarings the same happens with
  // twice the digits, so the two answers agree, and only their traces show that one faded first.
  early_drift = drift(@traces[..max(@traces.size - head_start, 0)], precise.traces)
  error = if early_drift <= lost_eigenvalue { @miss(precise) } else { max(@miss(precise), 1.0) }
  if error.is_nan() { F64.infinity() } else { error }
}

// Below the smallest normal float, an answer has faded to zero, and isn't expected to keep its
// digits.
fn Run.miss(self, other: Run) -> F64 {
  if not @value.is_finite() { return 0.0 }
  scale = max(other.value.largest_entry(), F64.smallest_normal())
  @value.minus(other.value).largest_entry() / scale
}

// How far apart the traces came, until either run overflowed.
fn drift(traces: [F64], others: [F64]) -> F64 {
  var worst = 0.0
  for k, trace in traces {
    other = others.get(k) else break
    gap = (trace - other).abs() / max(other.abs(), 1.0)
    if not gap.is_finite() { break }
    worst = max(worst, gap)
  }

  worst
}
