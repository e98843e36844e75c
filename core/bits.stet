// Bit fields in a block of 64-bit words. Bit n of a block is bit n % 64 of word n / 64, counting
// from the least significant. A field may cross from one word into the next.

import ./memory { set_aside }

// The number of bits in a field that's read or written as one number.
pub type Width = Int where 1 <= it <= 64

// Bit n of a block, for claims. Everything outside the block counts as 0.
pub spec fn bit_at(words: [u64], n: Int) -> Bool {
  0 <= n < words.size * 64 and has_bit(words[n / 64], n % 64)
}

// Returns a word whose lowest `width` bits are set.
pub fn low_mask(width: Width) -> u64 {
  claim every k in 0..64 { has_bit(result, k) == (k < width) }

  u64.max_value() >> (64 - width)
}

pub fn read_field(words: [u64], at: Size, width: Width) -> u64 {
  require at + width <= words.size * 64
  claim every k in 0..64 { has_bit(result, k) == (k < width and bit_at(words, at + k)) }
  claim never panics

  shift = at % 64
  var value = words[at / 64] >> shift
  if shift + width > 64 { value |= words[at / 64 + 1] <<% (64 - shift) }
  value & low_mask(width)
}

pub fn write_field(edit words: [u64], at: Size, width: Width, value: u64) {
  require at + width <= words.size * 64
  require value <= low_mask(width)
  claim every n in 0..words.size * 64 {
    bit_at(words, n)
      == if at <= n < at + width { has_bit(value, n - at) } else { bit_at(old words, n) }
  }

  claim never panics

  index = at / 64
  shift = at % 64
  words[index] = with_low_part(words[index], shift, width, value)
  if shift + width > 64 {
    words[index + 1] = with_high_part(words[index + 1], shift, width, value)
  }
}

// Returns the word that a field starts in, with as much of the field as fits from bit `shift` on.
inline fn with_low_part(word: u64, shift: Int, width: Width, value: u64) -> u64 {
  require 0 <= shift < 64, value <= low_mask(width)
  claim every k in 0..64 {
    has_bit(result, k)
      == if shift <= k < shift + width { has_bit(value, k - shift) } else { has_bit(word, k) }
  }

  proof bits_of_small_value(value, width)
  (word & ~(low_mask(width) <<% shift)) | (value <<% shift)
}

// Returns the next word, with the rest of that field.
inline fn with_high_part(word: u64, shift: Int, width: Width, value: u64) -> u64 {
  require 0 < shift < 64, value <= low_mask(width)
  claim every k in 0..64 {
    has_bit(result, k)
      == if k < shift + width - 64 { has_bit(value, k + 64 - shift) } else { has_bit(word, k) }
  }

  proof bits_of_small_value(value, width)
  (word & ~(low_mask(width) >> (64 - shift))) | (value >> (64 - shift))
}

// Sets `count` bits to 1, starting with bit `at`.
pub fn set_range(edit words: [u64], at: Size, count: Size) {
  require at + count <= words.size * 64
  claim every n in 0..words.size * 64 {
    bit_at(words, n) == (at <= n < at + count or bit_at(old words, n))
  }

  claim never panics

  for done in 0..count by 64 {
    width = min(64, count - done)
    write_field(edit words, at + done, width, low_mask(width))
  }
}

// Copies `count` bits from one block to another, and leaves the rest of `to` alone.
pub fn copy_range(from: [u64], from_at: Size, edit to: [u64], to_at: Size, count: Size) {
  require from_at + count <= from.size * 64, to_at + count <= to.size * 64
  claim every n in 0..to.size * 64 {
    bit_at(to, n)
      == if to_at <= n < to_at + count {
        bit_at(from, from_at + n - to_at)
      } else {
        bit_at(old to, n)
      }
  }

  claim never panics

  for done in 0..count by 64 {
    width = min(64, count - done)
    write_field(edit to, to_at + done, width, read_field(from, from_at + done, width))
  }
}

// Returns a block of zeros with room for `bit_count` bits.
pub fn zeros(bit_count: Size) -> List<u64> { set_aside(bit_count.ceil_div(64), u64(0)) }

// What the operations on words do to each bit.

pub proof fn bits_of_left_shift(word: u64, shift: Int) {
  require 0 <= shift < 64
  claim every k in 0..64 { has_bit(word <<% shift, k) == has_bit(word, k - shift) }
}

proof fn bits_of_small_value(value: u64, width: Width) {
  require value <= low_mask(width)
  claim every k in 0..64 { k < width or not has_bit(value, k) }
}
