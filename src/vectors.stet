// What the estimates of angles and of bands both need, to stay in vectors.
import masks

// Adding this rounds an F32 to an integer, and leaves that in its low bits.
pub const integer_rounder: F32 = 12_582_912.0

// The same as `masks.bitmask_x64`, which takes four times as many instructions for a test of
// floats.
pub inline fn bitmask_of_floats(is_set: fn(masks.Lane64) -> Bool) -> u64 {
  claim every k in 0..64 { has_bit(result, k) == is_set(k) }

  u64(masks.bitmask_x16(k => is_set(k)))
    | (u64(masks.bitmask_x16(k => is_set(16 + k))) << 16)
    | (u64(masks.bitmask_x16(k => is_set(32 + k))) << 32)
    | (u64(masks.bitmask_x16(k => is_set(48 + k))) << 48)
}
