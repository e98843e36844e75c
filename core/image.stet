// The process image, which is all that a controller's program sees of the hardware.

import ./bits { Width, bit_at }
import ./forces { Forces }
import ./transfer { Transfer }

// The size of an image, in 64-bit words. The inputs start at address 0, and the outputs follow
// them.
pub data Shape { input_words: Size, output_words: Size }
  // Every address has to fit in a Size.
  where input_words + output_words <= 1 << 50

pub fn Shape.first_output(self) -> Size { @input_words * 64 }

// One more than the last address.
pub fn Shape.bit_count(self) -> Size { (@input_words + @output_words) * 64 }

pub type Image {
  pub readonly shape: Shape,
  // The whole block. Address n is bit n % 64 of word n / 64. An invalid input is 0 here.
  pub readonly words: List<u64>,
  // A bit for each address, which is 1 if the address has a value. An output always has one.
  pub readonly valid: List<u64>,
}
  claim @words.size == @shape.input_words + @shape.output_words and @valid.size == @words.size
  claim every address in @shape.first_output()..@shape.bit_count() { bit_at(@valid, address) }
  // A program can't change an input, or make one valid.
  claim every pub method except [load_inputs] {
    @shape == (old self).shape
      and @valid == (old self).valid
      and every address in 0..@shape.first_output() {
        bit_at(@words, address) == bit_at((old self).words, address)
      }
  }

// What a program reads at an address, for claims.
pub spec fn Image.value_at(self, address: Int) -> Bool? {
  if bit_at(@valid, address) { bit_at(@words, address) } else { none }
}

pub spec fn Image.has_outputs_of(self, other: Image) -> Bool {
  @shape == other.shape and every address in @shape.first_output()..@shape.bit_count() {
    @value_at(address) == other.value_at(address)
  }
}

// Returns an image whose inputs are all invalid, and whose outputs are all off.
pub fn Image.new(shape: Shape) -> Image {
  claim result.shape == shape
  claim every address in 0..shape.bit_count() {
    result.value_at(address) == if address < shape.first_output() { none } else { false }
  }

  var valid = bits.zeros(shape.bit_count())
  bits.set_range(edit valid, shape.first_output(), shape.output_words * 64)
  Image { shape, words: bits.zeros(shape.bit_count()), valid }
}

// Returns the bit at an address, or none if it's an invalid input.
pub fn Image.get(self, address: Size) -> Bool? {
  require address < @shape.bit_count()
  claim result == @value_at(address)
  claim never panics

  (try @get_field(address, 1)) == 1
}

// Returns `width` bits as a number whose lowest bit is the one at `address`, or none if any of them
// is an invalid input.
pub fn Image.get_field(self, address: Size, width: Width) -> u64? {
  require address + width <= @shape.bit_count()
  claim (result is not none) == every at in address..address + width { @value_at(at) is not none }
  claim if result is some(value) {
    every k in 0..64 {
      has_bit(value, k) == (k < width and @value_at(address + k) == true)
    }
  }

  claim never panics

  if bits.read_field(@valid, address, width) != bits.low_mask(width) { return none }
  bits.read_field(@words, address, width)
}

// Sets an output, which keeps its value until it's set again.
pub fn Image.set(edit self, address: Size, is_on: Bool) {
  require @shape.first_output() <= address < @shape.bit_count()
  claim every at in 0..@shape.bit_count() {
    @value_at(at) == if at == address { is_on } else { (old self).value_at(at) }
  }

  claim never panics

  @set_field(address, 1, if is_on { 1 } else { 0 })
}

// Sets `width` outputs to a number, which has to fit in them.
pub fn Image.set_field(edit self, address: Size, width: Width, value: u64) {
  require @shape.first_output() <= address, address + width <= @shape.bit_count()
  require value <= bits.low_mask(width)
  claim every at in 0..@shape.bit_count() {
    @value_at(at)
      == if address <= at < address + width {
        has_bit(value, at - address)
      } else {
        (old self).value_at(at)
      }
  }

  claim never panics

  bits.write_field(edit @words, address, width, value)
}

// Replaces every input and its validity bit, and leaves the outputs alone.
internal fn Image.load_inputs(
  edit self,
  transfer: Transfer,
  frame: [u64],
  valid: [u64],
  forces: Forces,
) {
  proved require transfer.is_finished(), transfer.stays_inside(frame.size, @shape.input_words)
  proved require valid.size == @shape.input_words, forces.shape == @shape
  claim never panics
  claim @shape == old @shape
  claim every address in 0..@shape.first_output() {
    bit_at(@words, address)
        == (if bit_at(valid, address) and forces.by_address[address] is some(is_on) {
          is_on
        } else {
          bit_at(frame, transfer.source(address))
        })
      and bit_at(@valid, address) == bit_at(valid, address)
  }

  claim @has_outputs_of(old self)

  transfer.run(frame, edit @words[..@shape.input_words])
  if forces.count > 0 {
    forces.override_inputs(valid, edit @words[..@shape.input_words])
  }

  @valid[..@shape.input_words].copy_from(valid)
}
