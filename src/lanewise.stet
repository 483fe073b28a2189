// What the loops that work on a whole vector at a time have in common.

// A vector has this many numbers, each in a lane of its own.
pub const lanes = 16

// These take one vector instruction, where `max` and `min` take three to deal with NaNs.
pub inline fn higher<T: Ordered + Plain>(a: T, b: T) -> T {
  if a > b { a } else { b }
}

pub inline fn lower<T: Ordered + Plain>(a: T, b: T) -> T {
  if a < b { a } else { b }
}
