// Fits the Rasch model, in which the chance of success is logistic(ability - difficulty).
//
// The cost to minimize is the negative log-likelihood, plus penalty / 2 times the sum of the
// squared estimates. It's strictly convex, so it has one minimum, which Newton's method finds.
import math
import ./attempts { Attempt, Side }
import ./tallies { Tally }

// A weaker penalty would get lost in the rounding of the gradient, and convergence couldn't be
// told.
pub type Penalty = F64 where it.is_finite() and it >= 0.0001, "must be at least 0.0001"

pub type IterationLimit = Int where it >= 1
pub data Settings { penalty: Penalty, max_iterations: IterationLimit }

// A fit has converged when no estimate is more than this many logits from the best one.
const tolerance = 0.0001

pub type Fit {
  pub readonly is_converged: Bool,
  pub readonly iterations: Size,
  positions: Map<(Side, Text), Size>,
  estimates: List<F64>,
  curvatures: List<F64>,  // The penalty, plus p * (1 - p) for each of an estimate's attempts.
}

// Returns a climber's ability or a route's difficulty, in logits.
pub fn Fit.estimate(self, side: Side, name: Str) -> F64 { @estimates[@position(side, name)] }

// Returns a rough guide to how far off an estimate may be, in logits.
pub fn Fit.margin(self, side: Side, name: Str) -> F64 {
  2.0 / @curvatures[@position(side, name)].sqrt()
}

fn Fit.position(self, side: Side, name: Str) -> Size {
  @positions.get((side, name)) else panic("the name is in the attempts that were fitted")
}

pub fn fit(attempts: [Attempt], settings: Settings) -> Fit {
  // "Converged" is only said of estimates whose gradient is within README.md's bound. The number is
  // written out so that it checks `tolerance` too.
  claim if result.is_converged and pair_up(attempts) returns (places, pairs) {
    slopes = Model { pairings: pairs, penalty: settings.penalty }.gradient(result.estimates)
    identical(result.positions, places)
      and slopes.all(slope => slope.abs() <= 0.0001 * settings.penalty)
  }

  // It gives up at the limit, and no sooner.
  claim result.iterations <= settings.max_iterations
  claim result.is_converged or result.iterations == settings.max_iterations

  (positions, pairings) = pair_up(attempts)
  model = Model { pairings, penalty: settings.penalty }
  var estimates = List.filled(positions.size, 0.0), iterations: Size = 0
  loop {
    gradient = model.gradient(estimates)
    is_converged = model.is_near_minimum(gradient)
    hessian = model.hessian(estimates)
    if is_converged or iterations == settings.max_iterations {
      return Fit { is_converged, iterations, positions, estimates, curvatures: hessian.diagonal }
    }

    step = hessian.solve(gradient)
    add_scaled(edit estimates, -model.safe_fraction(step), step)
    iterations += 1
  }
}

// All of one climber's attempts on one route. Both are given by their positions in the estimates.
data Pairing { climber: Size, route: Size, tally: Tally }

spec fn is_between(
  attempt: Attempt,
  climber: Size,
  route: Size,
  positions: Map<(Side, Text), Size>,
) -> Bool {
  positions.get((:climber, attempt.climber)) == climber
    and positions.get((:route, attempt.route)) == route
}

spec fn counts_attempts_between(
  tally: Tally,
  climber: Size,
  route: Size,
  attempts: [Attempt],
  positions: Map<(Side, Text), Size>,
) -> Bool {
  tally.successes
      == attempts.count(each => is_between(each, climber, route, positions) and each.is_success)
    and tally.failures
      == attempts.count(each => is_between(each, climber, route, positions) and not each.is_success)
}

fn pair_up(attempts: [Attempt]) -> (Map<(Side, Text), Size>, List<Pairing>) {
  // No two climbers or routes share an estimate, even if they share a name.
  claim every i, entry in result.0.entry_list() { entry.value == i }

  // Every attempt is in one pairing, and counts once there.
  claim every attempt in attempts {
    any pairing in result.1 {
      is_between(attempt, pairing.climber, pairing.route, result.0)
    }
  }

  claim result.1.all_distinct(pairing => (pairing.climber, pairing.route))
  claim every pairing in result.1 {
    counts_attempts_between(pairing.tally, pairing.climber, pairing.route, attempts, result.0)
  }

  var positions = Map<(Side, Text), Size>(), tallies = Map<(Size, Size), Tally>()
  for done, attempt in attempts {
    invariant every i, entry in positions.entry_list() { entry.value == i }
    invariant every each in attempts[..done] {
      positions.get((:climber, each.climber)) is some(c)
        and positions.get((:route, each.route)) is some(r)
        and tallies.has((c, r))
    }

    invariant every pair, tally in tallies {
      counts_attempts_between(tally, pair.0, pair.1, attempts[..done], positions)
    }

    climber = positions.get_or_insert((:climber, attempt.climber), positions.size)
    route = positions.get_or_insert((:route, attempt.route), positions.size)
    tallies.get_or_insert((climber, route), Tally {}).add(attempt.is_success)
  }

  (positions, tallies.map(((climber, route), tally) => Pairing { climber, route, tally }))
}

// The climber's value less the route's.
fn Pairing.gap(self, values: [F64]) -> F64 { values[@climber] - values[@route] }

fn logistic(x: F64) -> F64 { 1.0 / (1.0 + (-x).exp()) }

type Model { pairings: List<Pairing>, penalty: F64 }

fn Model.gradient(self, estimates: [F64]) -> List<F64> {
  var gradient = estimates.map(estimate => @penalty * estimate)
  for pairing in @pairings {
    // This is the expected successes less the real ones, in a form that's accurate at wide gaps.
    gap = pairing.gap(estimates)
    excess =
      F64(pairing.tally.failures) * logistic(gap) - F64(pairing.tally.successes) * logistic(-gap)
    gradient[pairing.climber] += excess
    gradient[pairing.route] -= excess
  }

  gradient
}

// Each diagonal entry of the Hessian outweighs the rest of its row by the penalty. So no estimate
// is further from the minimum than the gradient's largest entry divided by the penalty.
fn Model.is_near_minimum(self, gradient: [F64]) -> Bool {
  gradient.all(slope => slope.abs() <= tolerance * @penalty)
}

// Returns a fraction of a Newton step that's sure to lower the cost, so there's no line search. A
// pairing's curvature grows by at most e^d when its gap moves by d, and this fraction minimizes the
// resulting bound on the cost. It tends to 1 near the minimum.
fn Model.safe_fraction(self, step: [F64]) -> F64 {
  var widest = 0.0
  for pairing in @pairings { widest = max(widest, pairing.gap(step).abs()) }
  if widest == 0.0 { 1.0 } else { widest.log1p() / widest }
}

// The cost's second derivatives. The matrix is sparse, so it's kept as a weight for each pairing.
type Hessian { model: read Model, weights: List<F64>, diagonal: List<F64> }

fn Model.hessian(self, estimates: [F64]) -> Hessian {
  var weights = List<F64>(), diagonal = List.filled(estimates.size, @penalty)
  for pairing in @pairings {
    gap = pairing.gap(estimates)
    weight = F64(pairing.tally.total()) * logistic(gap) * logistic(-gap)
    weights.push(weight)
    diagonal[pairing.climber] += weight
    diagonal[pairing.route] += weight
  }

  Hessian { model: self, weights, diagonal }
}

fn Hessian.times(self, vector: [F64]) -> List<F64> {
  var product = vector.map(value => @model.penalty * value)
  for i, pairing in @model.pairings {
    pull = @weights[i] * pairing.gap(vector)
    product[pairing.climber] += pull
    product[pairing.route] -= pull
  }

  product
}

// Solves `self.times(result) == target` roughly, by conjugate gradients with the diagonal as the
// preconditioner. Stopping early still gives a step that goes downhill.
fn Hessian.solve(self, target: [F64]) -> List<F64> {
  var solution = List.filled(target.size, 0.0), residual = copy target
  var direction = @precondition(residual), error = math.dot(residual, direction)
  small_enough = error * 1e-8
  for _ in 0..target.size {
    if error <= small_enough { break }

    change = @times(direction)
    distance = error / math.dot(direction, change)
    add_scaled(edit solution, distance, direction)
    add_scaled(edit residual, -distance, change)

    var next_direction = @precondition(residual)
    next_error = math.dot(residual, next_direction)
    add_scaled(edit next_direction, next_error / error, direction)
    direction = next_direction
    error = next_error
  }

  solution
}

fn Hessian.precondition(self, vector: [F64]) -> List<F64> {
  List.filled_by(vector.size, i => vector[i] / @diagonal[i])
}

fn add_scaled(edit values: [F64], factor: F64, other: [F64]) {
  for i, edit value in values { value += factor * other[i] }
}
