// A number of payoff units, to a millionth, such as a regret.
pub data Amount { millionths: i128 }

// A mean of payoffs, in millionths.
pub type MeanPayoff = i128
  where i128(Int.min_value()) * 1_000_000 <= it <= i128(Int.max_value()) * 1_000_000

pub fn Amount.to_float(self) -> F64 { F64(@millionths) / 1e6 }

pub Amount is Shown {
  fn text(self) -> Text {
    sign = if @millionths < 0 { "-" } else { "" }
    "{sign}{(@millionths / 1_000_000).abs()}.{Int(@millionths % 1_000_000).abs().zero_pad(6)}"
  }
}

expect "{Amount { millionths: 12_000_500 }}" == "12.000500"
expect "{Amount { millionths: -1 }}" == "-0.000001"
expect Amount { millionths: -2_500_000 }.to_float() == -2.5
