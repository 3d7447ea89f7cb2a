// A root, a logarithm or a fractional power that fails may be tried again by another route. This
// says which tries are made, in what order, and which failure is reported if none succeeds.
import ./blocks { Grouping }
import ./covariance { is_covariance }
import ./fast_states { has_fast_state }
import ./matrix { Matrix }
import ./problem { Problem }
import ./rank { is_singular }
import ./slowing { find_stand_in }

// How a root or a fractional power of a block is found.
pub type Route =
  | iteration(Grouping)
  // This is slower, and only for a covariance.
  | eigenvectors
  // The iteration by groups, on a stand-in for the block that has its fastest states slowed.
  | slowed(stand_in: Matrix)

// A round trip that misses by no more than this may pass if it's rounded in another way.
const narrow_miss = 1e-6

// The block is taken by its groups, and then perhaps as one. The first failure is reported.
pub inline fn try_logarithm<Found>(
  block: Matrix,
  find: fn(Grouping) -> Found fails Problem,
) -> Found fails Problem {
  find(:by_groups) catch first {
    if not (is_miss(first) and may_pass_as_one_group(block, first)) { fail first }
    find(:one_group) catch _ { fail first }
  }
}

// A positive power has two more routes than a logarithm, and a root counts as one. The first
// failure is reported, except that a covariance reports that of its eigenvectors.
pub inline fn try_power<Found: Owned>(
  block: Matrix,
  exponent: F64,
  find: fn(Route) -> Found fails Problem,
) -> Found fails Problem {
  find(:iteration(:by_groups)) catch first {
    if exponent > 0.0 and is_covariance(block) { return find(:eigenvectors) }
    if not is_miss(first) { fail first }
    if exponent > 0.0 and find_stand_in(block, exponent) is some(stand_in) {
      { return find(:slowed(stand_in)) } catch _ {}
    }

    if not may_pass_as_one_group(block, first) { fail first }
    find(:iteration(:one_group)) catch _ { fail first }
  }
}

// Whether a try missed the answer, which is no sign that there isn't one.
fn is_miss(problem: Problem) -> Bool { problem is :failed_round_trip(_) | :overflow }

fn may_pass_as_one_group(block: Matrix, miss: Problem) -> Bool fails Problem {
  if blocks.groups(block).size == 1 { return false }
  if miss is :failed_round_trip(residual) and residual <= narrow_miss { return true }

  // A singular block's fast states can't be slowed. As one group they count as emptied instead.
  has_fast_state(block) and is_singular(block)
}

// Whether any stand-in that the route has is the one for this power of the block.
pub spec fn Route.is_for(self, block: Matrix, exponent: F64) -> Bool {
  match self {
    :slowed(stand_in) => find_stand_in(block, exponent) is some(own) and identical(stand_in, own)
    :iteration(_) | :eigenvectors => true
  }
}
