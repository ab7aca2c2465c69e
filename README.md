# boardheat

A library for C that spreads heat through a circuit board and its heat sinks, while fans and
throttling respond.
