# regret

A Stet package that adjusts the odds of each action by regret matching. SPEC.md describes it.
