// When a mixer with a half-life halves what it remembers, and what's left of an amount afterward.

// A number of choices.
pub type HalfLife = Int where it >= 1

// Whether a halving comes just after this many choices.
pub fn is_due(half_life: HalfLife?, choice_count: Size) -> Bool {
  half_life is some(period) and choice_count % period == 0
}
