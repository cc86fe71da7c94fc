import ../../share/fractions { Mixed }

// A weight as an exact number, such as 7 1/2.
pub view Weight(weight: Int) {
  live number = Mixed(weight)

  <span class="weight">
    if @number.numerator == 0 {
      {@number.wholes.with_commas()}
    } else {
      if @number.wholes > 0 { "{@number.wholes.with_commas()} " }
      <sup>"{@number.numerator}"</sup> "/" <sub>"{@number.denominator}"</sub>
    }
  </span>
}
