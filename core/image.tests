const shape = Shape { input_words: 1, output_words: 2 }

test "a new image has invalid inputs, and outputs that are off" {
  image = Image.new(shape)
  for address in 0..64 { expect image.get(address) is none }
  for address in 64..192 { expect image.get(address) == false }
}

test "an output field can cross words, and is read back" {
  var image = Image.new(shape)
  image.set_field(120, 16, 0xbeef)
  image.set(191, true)
  expect image.get_field(120, 16) == 0xbeef
  expect image.words == [0, 0xef00_0000_0000_0000, 0x8000_0000_0000_00be]
}

test "one invalid bit makes a whole field invalid" {
  var image = Image.new(shape)
  image.valid[0] = 0x7f
  image.words[0] = 0x55
  expect image.get_field(0, 7) == 0x55
  expect image.get_field(0, 8) is none
}
