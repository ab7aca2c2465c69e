// Spreads heat through a circuit board and its heat sinks, while fans and throttling respond.
