// The addresses that are forced on or off. They know nothing of layouts or modules.

import hint
import ./bits
import ./image { Shape }

pub type Forces {
  pub readonly shape: Shape,
  // A bit for each address, which is 1 if it's forced.
  mask: List<u64>,
  // What each address is forced to. The bits outside the mask mean nothing.
  values: List<u64>,
  pub readonly count: Size = 0,
}
  claim @mask.size == @shape.input_words + @shape.output_words and @values.size == @mask.size

pub fn Forces.new(shape: Shape) -> Forces {
  Forces { shape, mask: bits.zeros(shape.bit_count()), values: bits.zeros(shape.bit_count()) }
}

pub fn Forces.get(self, address: Size) -> Bool? {
  require address < @shape.bit_count()

  if bits.read_field(@mask, address, 1) == 0 { return none }
  bits.read_field(@values, address, 1) == 1
}

pub fn Forces.force(edit self, address: Size, is_on: Bool) {
  require address < @shape.bit_count()

  if @get(address) is none { @count += 1 }
  bits.write_field(edit @mask, address, 1, 1)
  bits.write_field(edit @values, address, 1, if is_on { 1 } else { 0 })
}

pub fn Forces.release(edit self, address: Size) {
  require address < @shape.bit_count()

  if @get(address) is not none { @count -= 1 }
  bits.write_field(edit @mask, address, 1, 0)
}

pub fn Forces.release_all(edit self) {
  @mask.fill(0)
  @count = 0
}

// Gives the forced inputs their values. One that no module supplies stays 0, since it's invalid.
pub fn Forces.override_inputs(self, valid: [u64], edit inputs: [u64]) {
  proved require valid.size == @shape.input_words, inputs.size == valid.size

  hint.no_inline()  // Most cycles have no forces, and this keeps their code short.
  for i in 0..inputs.size {
    inputs[i] = blend(inputs[i], @mask[i] & valid[i], @values[i])
  }
}

// Copies an image's outputs to the same addresses of another block, with the forced values in
// place.
pub fn Forces.override_outputs(self, words: [u64], edit to: [u64]) {
  proved require words.size == @shape.input_words + @shape.output_words, to.size == words.size

  hint.no_inline()
  for i in @shape.input_words..to.size { to[i] = blend(words[i], @mask[i], @values[i]) }
}

// Returns a word with the bits that `mask` selects taken from `values`.
inline fn blend(word: u64, mask: u64, values: u64) -> u64 { (word & ~mask) | (values & mask) }
