// A replacement layout may come from a damaged file. Whatever sizes it has, it must not stop the
// controller that checks it.

import imagemap { Assignment, Layout, Mapper, Module, Plan, Shape, WrongShape }

const shape = Shape { input_words: 1, output_words: 1 }

fn stage(replacement: Layout) {
  var mapper = Mapper.new(Plan.compile(Layout { shape, modules: [] }))
  mapper.stage(Plan.compile(replacement))
}

test "a replacement with more inputs than any memory holds is refused" {
  vast = Shape { input_words: 1 << 40, output_words: 1 }
  expect stage(Layout { shape: vast, modules: [] }) fails WrongShape { .. }
}

test "a replacement whose widths add up to more than an Int holds is refused" {
  width = 1 << 56
  expect stage(Layout {
    shape: Shape { input_words: 0, output_words: 1 << 50 },
    modules: List.filled_by(128, id => Module { id: u32(id), output_bits: width }),
    outputs: List.filled_by(128, id => Assignment { address: 0, module: u32(id), width }),
  }) fails WrongShape { .. }
}

type Exponent = Int where 0 <= it <= 49

// Each part of the image has from one word to 2^49, and is assigned in full. Compiling it only fits
// in memory if that depends on the lengths of the layout's lists, and not on the sizes in them.
test "a sound layout compiles at any size, and is staged only if its shape is right" (
  input_exponent: Exponent,
  output_exponent: Exponent,
  last_id: u8,
) {
  offered = Shape { input_words: 1 << input_exponent, output_words: 1 << output_exponent }
  (input_bits, output_bits) = (offered.input_words * 64, offered.output_words * 64)
  modules = List.filled_by(Int(last_id) + 1, id => Module { id: u32(id), input_bits, output_bits })
  replacement = Layout {
    shape: offered,
    modules,
    inputs: [Assignment { address: 0, module: last_id, width: input_bits }],
    outputs: modules.map(m => Assignment { address: input_bits, module: m.id, width: output_bits }),
  }

  if offered == shape {
    expect stage(replacement) succeeds
  } else {
    expect stage(replacement) fails WrongShape { .. }
  }
}
