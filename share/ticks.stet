// How many ticked trips a coordinator may accept together.
pub const max_ticks = 100
