// Sets of lanes and of lines, as the bits of a word.
part of sweeper

inline fn first_bits(count: Size) -> u64 {
  require 1 <= count <= 64
  claim every k in 0..64 { has_bit(result, k) == (k < count) }

  u64.max_value() >> (64 - count)
}

// Returns the lanes in use that stopped, those that cycled, and the rest.
inline fn sorted_bits(used: u64, stopped: u64, cycled: u64) -> (u64, u64, u64) {
  claim every k in 0..64 {
    (is_used, has_stopped, has_cycled) = (has_bit(used, k), has_bit(stopped, k), has_bit(cycled, k))
    has_bit(result.0, k) == (is_used and has_stopped)
      and has_bit(result.1, k) == (is_used and has_cycled)
      and has_bit(result.2, k) == (is_used and not has_stopped and not has_cycled)
  }

  (used & stopped, used & cycled, used & ~(stopped | cycled))
}

// Clears a mask's lowest bit, and returns its position.
inline fn take_first_bit(edit mask: u64) -> Int {
  require mask != 0
  claim is_without(mask, old mask, result)

  position = masks.first_set_bit(mask)
  mask = masks.clear_first_set_bit(mask)
  position
}

inline fn first_of(bits: u8, count: Size) -> u8 {
  require count <= 8
  claim every k in 0..8 { has_bit(result, k) == (has_bit(bits, k) and k < count) }
  claim result.count_ones() == ones_below(bits, count) by { unfold ones_below(bits, count) 9 }

  bits & u8((1 << count) - 1)
}

inline fn with_byte(word: u64, index: Int, byte: u8) -> u64 {
  require 0 <= index < sieve.size
  claim every k in 0..64 {
    has_bit(result, k) == (has_bit(word, k) or has_bit(byte, k - 8 * index))
  }

  word | (u64(byte) << (8 * index))
}
