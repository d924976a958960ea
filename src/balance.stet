// Finds the part of the wheels' momenta that cancels out. Four or more wheels can spin against each
// other, which stores nothing and uses up their room.
import ./geometry { Vector }

// A pattern has a number for each wheel. These are perpendicular and of length 1, and momenta store
// nothing exactly when they have no part along any of them. Unlike a Span, they count a lean
// however slight, since even a slight one stores momentum.
pub type Balance { patterns: List<List<F64>> }

// What's left of a pattern is only rounding if it's shorter than this.
const negligible = 1e-12

// Makes the axes' x, y and z parts perpendicular, by the Gram-Schmidt method.
pub fn Balance.of(axes: [Vector]) -> Balance {
  var balance = Balance { patterns: [] }
  for component in 0..3 {
    // The second pass takes out the first one's rounding.
    rest = balance.opposed(balance.opposed(axes.map(axis => axis.component(component))))
    length = dot(rest, rest).sqrt()
    if length > negligible { balance.patterns.push(rest.map(part => part / length)) }
  }

  balance
}

// Returns how much of each wheel's momentum could be taken away with no change to their total.
pub fn Balance.opposed(self, take momenta: List<F64>) -> List<F64> {
  var rest = momenta
  for pattern in @patterns {
    along = dot(pattern, rest)
    for index, edit part in rest { part -= pattern[index] * along }
  }

  rest
}

fn dot(first: [F64], second: [F64]) -> F64 {
  var total = 0.0
  for index, part in first { total += part * second[index] }
  total
}
