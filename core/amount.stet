// Payoffs are whole numbers, and what's worked out from them is kept in millionths.

pub const millionths_per_unit = 1_000_000

// A number of payoff units, to a millionth, such as a regret.
pub data Amount { millionths: i128 }

// A mean of payoffs, in millionths.
pub type MeanPayoff = i128
  where i128(Int.min_value()) * millionths_per_unit
    <= it
    <= i128(Int.max_value()) * millionths_per_unit

pub fn Amount.to_float(self) -> F64 { F64(@millionths) / F64(millionths_per_unit) }

pub Amount is Shown {
  fn text(self) -> Text {
    sign = if @millionths < 0 { "-" } else { "" }
    units = (@millionths / millionths_per_unit).abs()
    fraction = Int(@millionths % millionths_per_unit).abs()
    "{sign}{units}.{fraction.zero_pad(6)}"
  }
}

expect "{Amount { millionths: 12_000_500 }}" == "12.000500"
expect "{Amount { millionths: -1 }}" == "-0.000001"
expect Amount { millionths: -2_500_000 }.to_float() == -2.5
