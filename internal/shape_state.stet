// The bits of the byte that the joiner keeps for each unfinished shape. `growth.state_of` says just
// what they mean for a shape's pixels.

// It has a bright pixel, or one that was given up and so may have been bright.
pub const is_bright: u8 = 1

// It has a pixel that was given up.
pub const is_overflow: u8 = 2

// It touches a lit pixel in the next row.
pub const continues: u8 = 4

// The bits that a shape keeps from one row to the next.
pub const lasting = is_bright | is_overflow
