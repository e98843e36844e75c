// The addresses that are forced on or off. They know nothing of layouts or modules.

import ./bits { bit_at }
import ./image { Shape }

pub type Forces {
  pub readonly shape: Shape,
  // A bit for each address, which is 1 if it's forced.
  mask: List<u64>,
  // What each address is forced to. The bits outside the mask mean nothing.
  values: List<u64>,
  pub readonly count: Size = 0,
  // What each address is forced to, or none. Only the proofs keep it.
  pub readonly by_address: ProofOnly<List<Bool?>>,
}
  claim @mask.size == @shape.input_words + @shape.output_words and @values.size == @mask.size
  claim @by_address.size == @shape.bit_count() and every address, value in @by_address {
    value == if bit_at(@mask, address) { bit_at(@values, address) } else { none }
  }
  claim @count == @by_address.count(value => value is not none)

// What a list like `by_address` says that an address is forced to, for claims.
pub spec fn force_at(forces: [Bool?], address: Int) -> Bool? {
  if 0 <= address < forces.size { forces[address] } else { none }
}

spec fn no_forces(shape: Shape) -> [Bool?] { range_list(0, shape.bit_count()).map(_ => none) }

pub fn Forces.new(shape: Shape) -> Forces {
  claim result.shape == shape and result.count == 0

  Forces {
    shape,
    mask: bits.zeros(shape.bit_count()),
    values: bits.zeros(shape.bit_count()),
    by_address: proof_only(no_forces(shape)),
  }
}

pub fn Forces.get(self, address: Size) -> Bool? {
  require address < @shape.bit_count()
  claim result == @by_address[address]
  claim never panics

  if bits.read_field(@mask, address, 1) == 0 { return none }
  bits.read_field(@values, address, 1) == 1
}

pub fn Forces.force(edit self, address: Size, is_on: Bool) {
  require address < @shape.bit_count()
  claim @by_address == (old @by_address).with_item_at(address, is_on)
  claim never panics

  if @get(address) is none { @count += 1 }
  bits.write_field(edit @mask, address, 1, 1)
  bits.write_field(edit @values, address, 1, if is_on { 1 } else { 0 })
  @by_address = proof_only(@by_address.with_item_at(address, is_on))
}

pub fn Forces.release(edit self, address: Size) {
  require address < @shape.bit_count()
  claim @by_address == (old @by_address).with_item_at(address, none)
  claim never panics

  if @get(address) is not none { @count -= 1 }
  bits.write_field(edit @mask, address, 1, 0)
  @by_address = proof_only(@by_address.with_item_at(address, none))
}

pub fn Forces.release_all(edit self) {
  claim @count == 0

  @mask.fill(0)
  @count = 0
  @by_address = proof_only(no_forces(@shape))
}

// Gives the forced inputs their values. One that no module supplies stays 0, since it's invalid.
pub fn Forces.override_inputs(self, valid: [u64], edit inputs: [u64]) {
  proved require valid.size == @shape.input_words, inputs.size == valid.size
  claim every address in 0..inputs.size * 64 {
    bit_at(inputs, address)
      == if bit_at(valid, address) and @by_address[address] is some(is_on) {
        is_on
      } else {
        bit_at(old inputs, address)
      }
  }

  claim never panics

  for i in 0..inputs.size {
    inputs[i] = blend(inputs[i], @mask[i] & valid[i], @values[i])
  }
}

// Copies an image's outputs to the same addresses of another block, with the forced values in
// place.
pub fn Forces.override_outputs(self, words: [u64], edit to: [u64]) {
  proved require words.size == @shape.input_words + @shape.output_words, to.size == words.size
  claim every address in @shape.first_output()..@shape.bit_count() {
    bit_at(to, address) == (@by_address[address] else bit_at(words, address))
  }

  claim never panics

  for i in @shape.input_words..to.size { to[i] = blend(words[i], @mask[i], @values[i]) }
}

// Returns a word with the bits that `mask` selects taken from `values`.
inline fn blend(word: u64, mask: u64, values: u64) -> u64 {
  claim every k in 0..64 {
    has_bit(result, k) == if has_bit(mask, k) { has_bit(values, k) } else { has_bit(word, k) }
  }

  (word & ~mask) | (values & mask)
}
