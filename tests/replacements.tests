// A replacement layout may come from a damaged file. Whatever sizes it has, it must not stop the
// controller that checks it.

import imagemap { Assignment, Layout, Mapper, Module, Plan, Shape, WrongShape }

const shape = Shape { input_words: 1, output_words: 1 }

fn stage(replacement: Layout) {
  var mapper = Mapper.new(Plan.compile(Layout { shape, modules: [] }))
  mapper.stage(Plan.compile(replacement))
}

test "a replacement with more inputs than any memory holds is refused" {
  vast = Shape { input_words: 1 << 40, output_words: 1 }
  expect stage(Layout { shape: vast, modules: [] }) fails WrongShape { .. }
}

test "a replacement whose widths add up to more than an Int holds is refused" {
  width = 1 << 56
  expect stage(Layout {
    shape: Shape { input_words: 0, output_words: 1 << 50 },
    modules: List.filled_by(128, id => Module { id: u32(id), output_bits: width }),
    outputs: List.filled_by(128, id => Assignment { address: 0, module: u32(id), width }),
  }) fails WrongShape { .. }
}
