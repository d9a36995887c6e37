// Finds the steady levels in a noisy series of power readings.
import ./rides { Watts }

// This keeps the search linear. `join_similar` undoes the cuts that it forces.
const max_piece = 300

// Unless a finer step is expected, a cut has to remove this much squared error, even with no noise.
// At 150 W, that's about a step of 8 W that's held for a minute, or of 20 W for ten seconds.
const usual_cut_cost = 0.1

// A level, and how long it's expected to be held.
pub data Plateau { watts: Size, seconds: Size }

// A change from one level to another, which the readings are expected to have.
pub data Step { before: Plateau, after: Plateau }

// Readings `from..to`, which add up to `total`.
data Piece { from: Size, to: Size, total: Int }

fn Piece.mean(self) -> Int {
  count = @to - @from
  (@total + count / 2) / count
}

// Returns, for each reading, the mean of the steady piece that it's in. It looks closely enough to
// find each expected step, unless noise would drown it.
pub fn smooth(readings: [Watts], expected: [Step] = []) -> List<Watts> {
  var means = List<Watts>()
  for piece in join_similar(best_pieces(readings, expected)) {
    means.grow_to(piece.to, piece.mean())
  }

  means
}

// Power wobbles in proportion to its size, so changes are measured as ratios. The offset stops tiny
// changes near zero from looking large.
fn relative(watts: Size) -> F64 { F64(watts + 50).ln() }

// Noisier readings need stronger evidence for a cut. The median change from one reading to the next
// is close to the noise's standard deviation, and real changes of level are too rare to move it.
fn cut_cost(values: [F64], expected: [Step]) -> F64 {
  least_cost = cost_to_find(expected)
  if values.size < 2 { return least_cost }
  var changes = List.filled_by(values.size - 1, i => (values[i + 1] - values[i]).abs())
  changes.sort_by(change => change)
  noise = changes[changes.size / 2]
  max(30.0 * noise * noise, least_cost)
}

// Returns a cost that's low enough to find each step, even if it's ridden for a third of its time.
fn cost_to_find(steps: [Step]) -> F64 {
  var cost = usual_cut_cost
  for step in steps {
    if are_similar(step.before.watts, step.after.watts) { continue }
    cost = min(cost, step.worth() / 3.0)
  }

  cost
}

// The squared error that each cut removes, if the two levels take turns.
fn Step.worth(self) -> F64 {
  (before, after) = (F64(@before.seconds), F64(@after.seconds))
  height = relative(@before.watts) - relative(@after.watts)
  height * height * before * after / (before + after) / 2.0
}

// Cuts the readings so that their squared error from each piece's mean, plus the cost of the cuts,
// is least. That's the same as making the sum of each piece's sum² / count greatest.
fn best_pieces(readings: [Watts], expected: [Step]) -> List<Piece> {
  values = readings.map(watts => relative(watts))
  cost = cut_cost(values, expected)
  var sums: List<F64> = [0.0]
  for at, value in values { sums.push(sums[at] + value) }

  // For the first n readings, these have the best score and where its last piece begins.
  var scores = List.filled(sums.size, -F64.infinity()), starts = List.filled(sums.size, 0)
  scores[0] = 0.0
  for to in 1..sums.size {
    for from in max(to - max_piece, 0)..to {
      sum = sums[to] - sums[from]
      score = scores[from] + sum * sum / F64(to - from) - cost
      if score > scores[to] { (scores[to], starts[to]) = (score, from) }
    }
  }

  var pieces = List<Piece>(), end = readings.size
  while end > 0 {
    pieces.push(Piece { from: starts[end], to: end, total: readings[starts[end]..end].sum() })
    end = starts[end]
  }

  pieces.reversed()
}

// Nobody holds a target more closely than 3%, or than a few watts.
fn are_similar(first: Int, second: Int) -> Bool {
  (first - second).abs() <= max(first * 3 / 100, 4)
}

fn join_similar(pieces: [Piece]) -> List<Piece> {
  var joined = List<Piece>()
  for piece in pieces {
    if edit joined.last() is some(last) and are_similar(last.mean(), piece.mean()) {
      last.to = piece.to
      last.total += piece.total
    } else {
      joined.push(piece)
    }
  }

  joined
}

expect smooth([]) == [] and smooth([100, 301]) == [201, 201]
expect smooth([98, 102, 100, 305, 295, 300]) == [100, 100, 100, 300, 300, 300]

// A single reading isn't blended into its neighbors, which would make a level that nobody rode.
expect smooth([100, 100, 100, 100, 300]) == [100, 100, 100, 100, 300]
