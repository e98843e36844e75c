fn bit(words: [u64], at: Int) -> Bool { ((words[at / 64] >> (at % 64)) & 1) == 1 }

type Start = Int where 0 <= it <= 128

test "a field is read from its own bits" (words: [u64; 3], at: Start, width: Width) {
  value = read_field(words, at, width)
  for i in 0..64 { expect bit([value], i) == (i < width and bit(words, at + i)) }
}

test "writing a field leaves every other bit alone" (before: [u64; 3], at: Start, noise: u64) {
  for width in 1..=64 {
    var words = before
    write_field(edit words, at, width, noise & low_mask(width))
    for i in 0..192 {
      expect bit(words, i)
        == if at <= i < at + width { bit([noise], i - at) } else { bit(before, i) }
    }
  }
}

test "a range is set, and nothing else" (before: [u64; 6], at: Start, count: u8) {
  var words = before
  set_range(edit words, at, count)
  for i in 0..384 {
    expect bit(words, i) == (at <= i < at + count or bit(before, i))
  }
}

test "a range is copied" (from: [u64; 6], from_at: Start, to: [u64; 6], to_at: Start, count: u8) {
  var words = to
  copy_range(from, from_at, edit words, to_at, count)
  for i in 0..384 {
    expected = if to_at <= i < to_at + count { bit(from, from_at + i - to_at) } else { bit(to, i) }
    expect bit(words, i) == expected
  }
}
