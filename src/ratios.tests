// Makes the arguments that the tests of the private modules run at.
import big { Nat }
import ./sweep { Ratio }

// Returns `numerator / denominator`.
pub fn ratio(numerator: u64, denominator: u64) -> Ratio {
  Ratio { numerator: Nat.from_u64(numerator), denominator: Nat.from_u64(denominator) }
}

// Returns `units / 10^places`.
pub fn decimal(units: u64, places: Size) -> Ratio {
  Ratio { numerator: Nat.from_u64(units), denominator: Nat.from_u64(10).pow(places) }
}
