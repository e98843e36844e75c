// As on a real backplane, the modules' bits travel in two frames, packed in the order of the
// modules with no gaps. So plugging or unplugging one moves the bits of every module after it.
// Hiding that from programs is the mapper's job.

part of bus

// Where a module's bits start in each frame.
pub data Offsets { input: Size, output: Size }

// Sets `width` inputs of the module at a position, starting with its input `bit`, as sensors would.
pub fn Bus.set_inputs(edit self, position: Size, bit: Size, width: Width, value: u64) {
  require position < @modules.size, bit + width <= @modules[position].input_bits
  require value <= bits.low_mask(width)
  claim @modules == old @modules and @output_frame == old @output_frame
  claim identical(self, Bus { ..old self, input_frame: @input_frame })
  claim every at, module in @modules {
    every n in 0..module.input_bits {
      @input_at(at, n)
        == if at == position and bit <= n < bit + width {
          has_bit(value, n - bit)
        } else {
          (old self).input_at(at, n)
        }
    }
  }

  claim never panics

  bits.write_field(edit @input_frame, @offsets[position].input + bit, width, value)
}

// Returns `width` inputs of the module at a position, starting with its input `bit`.
pub fn Bus.inputs(self, position: Size, bit: Size, width: Width) -> u64 {
  require position < @modules.size, bit + width <= @modules[position].input_bits
  claim every k in 0..64 {
    has_bit(result, k) == (k < width and @input_at(position, bit + k))
  }

  claim never panics

  bits.read_field(@input_frame, @offsets[position].input + bit, width)
}

// Returns `width` outputs of the module at a position, starting with its output `bit`.
pub fn Bus.outputs(self, position: Size, bit: Size, width: Width) -> u64 {
  require position < @modules.size, bit + width <= @modules[position].output_bits
  claim every k in 0..64 {
    has_bit(result, k) == (k < width and @output_at(position, bit + k))
  }

  claim never panics

  bits.read_field(@output_frame, @offsets[position].output + bit, width)
}

// Replaces every output on the bus.
internal fn Bus.load_outputs(edit self, transfer: Transfer, words: [u64]) {
  proved require transfer.is_finished(), transfer.stays_inside(words.size, @output_frame.size)
  claim never panics
  claim @differs_only_in_outputs(old self)
  claim every position, module in @modules {
    every bit in 0..module.output_bits {
      @output_at(position, bit)
        == bit_at(words, transfer.source(output_start(@modules, position) + bit))
    }
  }

  transfer.run(words, edit @output_frame)
}

// The claims are written in terms of these definitions, which are never compiled.

// A module's bits come after those of all the modules before it.
pub spec fn input_start(modules: [Module], position: Int) -> Int {
  opaque

  claim result >= 0

  if 0 < position <= modules.size {
    input_start(modules, position - 1) + modules[position - 1].input_bits
  } else {
    0
  }
}

pub spec fn output_start(modules: [Module], position: Int) -> Int {
  opaque

  claim result >= 0

  if 0 < position <= modules.size {
    output_start(modules, position - 1) + modules[position - 1].output_bits
  } else {
    0
  }
}

// Whether an input of the module at a position is on.
pub spec fn Bus.input_at(self, position: Int, bit: Int) -> Bool {
  bit_at(@input_frame, input_start(@modules, position) + bit)
}

pub spec fn Bus.output_at(self, position: Int, bit: Int) -> Bool {
  bit_at(@output_frame, output_start(@modules, position) + bit)
}

pub spec fn Bus.is_off(self, position: Int) -> Bool {
  @modules.get(position) is some(module)
    and (every bit in 0..module.input_bits { not @input_at(position, bit) })
    and (every bit in 0..module.output_bits { not @output_at(position, bit) })
}

// The module at a position has the inputs and outputs of one on another bus.
pub spec fn Bus.has_bits_of(self, position: Int, other: Bus, other_position: Int) -> Bool {
  @modules.get(position) is some(module)
    and (every bit in 0..module.input_bits {
      @input_at(position, bit) == other.input_at(other_position, bit)
    })
    and (every bit in 0..module.output_bits {
      @output_at(position, bit) == other.output_at(other_position, bit)
    })
}

pub spec fn Bus.differs_only_in_outputs(self, other: Bus) -> Bool {
  @modules == other.modules and @input_frame == other.input_frame
}
