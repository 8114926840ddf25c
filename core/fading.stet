// When a mixer with a half-life halves what it remembers, and what's left of an amount afterward.

import ./decision { Gain }

// A number of choices.
pub type HalfLife = Int where it >= 1

// Whether a halving comes just after this many choices without one.
pub fn is_due(half_life: HalfLife?, since_halving: Size) -> Bool {
  half_life is some(period) and since_halving >= period
}

// Halves each gain so many times.
pub fn fade_all(edit gains: List<Gain>, times: Size) {
  claim gains.size == (old gains).size
  claim every i, gain in gains { gain == halved((old gains)[i], times) }

  if times == 0 { return }
  for edit gain in gains { gain = fade(gain, times) }
}

// Any gain reaches 0 within 111 halvings, so this is quick however old its choice is.
fn fade(gain: Gain, times: Size) -> Gain {
  claim result == halved(gain, times)

  var left = gain
  for _ in 0..times {
    if left == 0 { break }
    left /= 2
  }

  left
}

pub spec fn halved(amount: Int, times: Int) -> Int {
  // Fading never makes a gain larger, or turns it into a loss.
  claim min(amount, 0) <= result <= max(amount, 0)

  if times <= 0 { amount } else { halved(amount, times - 1) / 2 }
}
