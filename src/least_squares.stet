// Finds the step that comes nearest to meeting many linear conditions at once.

// A quantity that should be zero: `value`, plus each slope times the step in its unknown. The
// slopes are for the unknowns from `first` on, and the rest have no effect.
pub data Row { value: F64, first: Size, slopes: List<F64>, may_be_negative: Bool = false }

// How far the quantity is from what it should be, after these steps.
fn Row.miss(self, steps: [F64]) -> F64 {
  var value = @value
  for i, slope in @slopes { value += slope * steps[@first + i] }
  if @may_be_negative { max(value, 0.0) } else { value }
}

// Returns a step for each unknown. More damping gives shorter steps, which is safer where the
// conditions are only nearly linear.
pub fn solve(rows: [Row], unknowns: Size, damping: F64) -> List<F64> {
  // What a step costs goes by how much it affects the equations. The small constant holds an
  // unknown still if they don't have it.
  var weights = List.filled(unknowns, 1e-9)
  for row in rows {
    if row.may_be_negative { continue }
    for i, slope in row.slopes { weights[row.first + i] += slope * slope * damping }
  }

  // A row that may be negative only counts while it's positive, and each answer can change which
  // are. So this goes toward each answer for as long as that helps.
  var steps = List.filled(unknowns, 0.0)
  for _ in 0..6 {
    counts = rows.map(row => not row.may_be_negative or row.miss(steps) > 0.0)
    var next = solve_equations(rows, counts, weights)
    if counts == rows.map(row => not row.may_be_negative or row.miss(next) > 0.0) { return next }
    to_beat = cost(rows, weights, steps)
    for _ in 0..6 {
      if cost(rows, weights, next) < to_beat { break }
      for i, step in steps { next[i] = (step + next[i]) / 2.0 }
    }

    steps = next
  }

  steps
}

fn cost(rows: [Row], weights: [F64], steps: [F64]) -> F64 {
  var total = 0.0
  for row in rows { total += row.miss(steps).powi(2) }
  for i, step in steps { total += weights[i] * step * step }
  total
}

// Takes the rows that count as equations. Their normal matrix is symmetric, and zero outside a band
// along the diagonal, so each of its lines is only kept from the diagonal to the edge of the band.
fn solve_equations(rows: [Row], counts: [Bool], weights: [F64]) -> List<F64> {
  (unknowns, band) = (weights.size, rows.map(row => row.slopes.size).max() else 1)
  var matrix = List.filled(unknowns * band, 0.0), steps = List.filled(unknowns, 0.0)
  for i, weight in weights { matrix[i * band] = weight }
  for index, row in rows {
    if not counts[index] { continue }
    for i, slope in row.slopes {
      line = row.first + i
      steps[line] -= slope * row.value
      for j in i..row.slopes.size { matrix[line * band + j - i] += slope * row.slopes[j] }
    }
  }

  for i in 0..unknowns {
    width = min(band, unknowns - i)
    for below in 1..width {
      factor = matrix[i * band + below] / matrix[i * band]
      for j in below..width {
        matrix[(i + below) * band + j - below] -= factor * matrix[i * band + j]
      }

      steps[i + below] -= factor * steps[i]
    }
  }

  for i in reverse 0..unknowns {
    for j in 1..min(band, unknowns - i) { steps[i] -= matrix[i * band + j] * steps[i + j] }
    steps[i] /= matrix[i * band]
  }

  steps
}

test "it solves equations that agree, splits those that don't, and leaves a free unknown alone" {
  rows: List<Row> = [
    Row { value: -5.0, first: 0, slopes: [1.0, 2.0] },
    Row { value: -1.0, first: 0, slopes: [1.0] },
    Row { value: 1.0, first: 1, slopes: [1.0, -1.0] },
    Row { value: -3.0, first: 3, slopes: [1.0] },
    Row { value: -5.0, first: 3, slopes: [1.0, 0.0] },
  ]
  steps = solve(rows, 5, 0.0)
  for index, expected in [1.0, 2.0, 3.0, 4.0, 0.0] { expect steps[index].is_near(expected, 1e-6) }
  expect solve(rows, 5, 1.0)[3].is_near(2.0, 1e-6)
}

test "a row that may be negative is a limit, which only matters if the step would pass it" {
  (limit, expected) = each((1.0, 1.0), (4.0, 3.0))
  rows: List<Row> = [
    Row { value: -6.0, first: 0, slopes: [1.0, 1.0] },
    Row { value: -limit, first: 0, slopes: [1.0], may_be_negative: true },
  ]
  steps = solve(rows, 2, 1e-6)
  expect steps[0].is_near(expected, 1e-3) and steps[1].is_near(6.0 - expected, 1e-3)
}
