// The linear algebra: which vectors are combinations of others, and least squares.

// A length or a weight below this is rounding error. The vectors here have entries from -1 to 2, so
// that error is near 1e-14, and the real values are ratios of small whole numbers.
const rounding_error = 1e-7

// All the combinations of the vectors that have been kept, which are independent and of one size.
pub type Span { axes: List<Axis> = [] }

// The directions have length 1 and are at right angles. The vectors kept so far, each times its
// entry in `weights`, add up to this direction.
data Axis { direction: List<F64>, weights: List<F64> }

pub fn Span.new() -> Span { Span {} }

// Returns how many vectors have been kept.
pub fn Span.rank(self) -> Size { @axes.size }

// Keeps the vector and returns true, unless it's a combination of those already kept.
pub fn Span.add(edit self, vector: [F64]) -> Bool {
  // The second pass removes the rounding error of the first.
  rest = @remainder(@remainder(vector))
  size = length(rest)
  if is_zero(size) { return false }

  var weights = @weights(vector).map(weight => -weight / size)
  weights.push(1.0 / size)
  @axes.push(Axis { direction: rest.map(entry => entry / size), weights })
  true
}

// Adds candidates until the rest are all combinations of what's kept, taking each time the one
// that's farthest from being so. Returns their positions, in the order that they were added.
pub fn Span.add_farthest_first(edit self, candidates: [List<F64>]) -> List<Size> {
  var rests = candidates.map(vector => @remainder(vector)), added = List<Size>()
  while rests.find_max_by(rest => dot(rest, rest)) is some(at) and @add(candidates[at]) {
    added.push(at)
    newest = @axes[@axes.size - 1].direction
    for edit rest in rests { add_multiple(edit rest, -dot(newest, rest), newest) }
  }

  added
}

pub fn Span.has(self, vector: [F64]) -> Bool { is_zero(length(@remainder(vector))) }

// Returns the part of the vector that no combination of the kept ones accounts for.
pub fn Span.remainder(self, vector: [F64]) -> List<F64> {
  var rest = copy vector
  for axis in @axes {
    add_multiple(edit rest, -dot(axis.direction, rest), axis.direction)
  }

  rest
}

// Returns a weight for each kept vector, so that their sum is as near to this one as it can be.
pub fn Span.weights(self, vector: [F64]) -> List<F64> {
  var total = List.filled(@axes.size, 0.0)
  for axis in @axes {
    add_multiple(edit total, dot(axis.direction, vector), axis.weights)
  }

  total
}

// Returns the standard deviation of one of those weights, if each entry of the vector has one of 1.
pub fn Span.weight_deviation(self, kept: Size) -> F64 {
  length(@axes[kept..].map(axis => axis.weights[kept]))
}

pub fn is_zero(value: F64) -> Bool { value.abs() < rounding_error }

pub fn length(vector: [F64]) -> F64 { dot(vector, vector).sqrt() }

fn dot(a: [F64], b: [F64]) -> F64 {
  require a.size == b.size

  var total = 0.0
  for at, entry in a { total += entry * b[at] }
  total
}

fn add_multiple(edit total: [F64], factor: F64, vector: [F64]) {
  require vector.size <= total.size

  for at, entry in vector { total[at] += factor * entry }
}

test "a line is fitted to three points" {
  var span = Span.new()
  expect span.add([1.0, 1.0, 1.0]) and span.add([0.0, 1.0, 2.0]) and not span.add([1.0, 3.0, 5.0])

  fitted = span.weights([1.0, 2.0, 6.0])
  expect span.rank() == 2 and is_zero(fitted[0] - 0.5) and is_zero(fitted[1] - 2.5)
  expect is_zero(span.weight_deviation(1) - 0.5.sqrt())
  expect is_zero(length(span.remainder([1.0, 2.0, 6.0])) - 1.5.sqrt())
}
