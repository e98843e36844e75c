// Bit fields in a block of 64-bit words. Bit n of a block is bit n % 64 of word n / 64, counting
// from the least significant. A field may cross from one word into the next.

// The number of bits in a field that's read or written as one number.
pub type Width = Int where 1 <= it <= 64

// Returns a word whose lowest `width` bits are set.
pub fn low_mask(width: Width) -> u64 { u64.max_value() >> (64 - width) }

pub fn read_field(words: [u64], at: Size, width: Width) -> u64 {
  require at + width <= words.size * 64

  shift = at % 64
  var value = words[at / 64] >> shift
  if shift + width > 64 { value |= words[at / 64 + 1] <<% (64 - shift) }
  value & low_mask(width)
}

pub fn write_field(edit words: [u64], at: Size, width: Width, value: u64) {
  require at + width <= words.size * 64
  require value <= low_mask(width)

  index = at / 64
  shift = at % 64
  mask = low_mask(width)
  words[index] = (words[index] & ~(mask <<% shift)) | (value <<% shift)
  if shift + width > 64 {
    words[index + 1] = (words[index + 1] & ~(mask >> (64 - shift))) | (value >> (64 - shift))
  }
}

// Sets `count` bits to 1, starting with bit `at`.
pub fn set_range(edit words: [u64], at: Size, count: Size) {
  for done in 0..count by 64 {
    width = min(64, count - done)
    write_field(edit words, at + done, width, low_mask(width))
  }
}

// Copies `count` bits from one block to another, and leaves the rest of `to` alone.
pub fn copy_range(from: [u64], from_at: Size, edit to: [u64], to_at: Size, count: Size) {
  for done in 0..count by 64 {
    width = min(64, count - done)
    write_field(edit to, to_at + done, width, read_field(from, from_at + done, width))
  }
}

// Returns a block of zeros with room for `bit_count` bits.
pub fn zeros(bit_count: Size) -> List<u64> { List.filled(bit_count.ceil_div(64), u64(0)) }
