// Where things stand on the stage, in its own units.
pub const stage_width = 1280.0
pub const stage_height = 520.0

pub const stall_x = 700.0
pub const player_y = 408.0
pub const rail_y = 430.0

// The middle of the passenger's window, while the train waits at the signal.
pub const waiting_x = 165.0
pub const window_y = 268.0

pub const units_per_centimeter = 1.35
