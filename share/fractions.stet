// Weights are shown as exact fractions, since rounding could make a win look like a tie.
import ./count { whole }

// A number such as 7 1/2, in lowest terms. A whole number has a numerator of 0.
pub data Mixed { wholes: Int, numerator: Int, denominator: Int }

pub fn Mixed.new(weight: Int) -> Mixed {
  require weight >= 0
  claim 0 <= result.numerator < result.denominator
  claim (result.wholes * result.denominator + result.numerator) * whole
    == weight * result.denominator

  rest = weight % whole
  var denominator = 1
  while rest * denominator % whole != 0 { denominator += 1 }

  Mixed { wholes: weight / whole, numerator: rest * denominator / whole, denominator }
}

expect Mixed(0) == Mixed { wholes: 0, numerator: 0, denominator: 1 }
expect Mixed(whole * 15 / 2) == Mixed { wholes: 7, numerator: 1, denominator: 2 }
expect Mixed(whole / 2 + whole / 3) == Mixed { wholes: 0, numerator: 5, denominator: 6 }
expect Mixed(whole + 1) == Mixed { wholes: 1, numerator: 1, denominator: 2_520 }
