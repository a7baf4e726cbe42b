// How large a picture can be. proved.stet and proofs/region.stet write the number out, so that what
// they claim doesn't follow a change here.

// The most columns or rows in a picture. It keeps x + y within 32 bits.
pub const max_side = 1 << 30
