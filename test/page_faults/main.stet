// Fails if a transfer has a page fault, which is how Linux allocates memory that was only reserved.
// `claim never allocates` can't see that.

import imagemap { Assignment, Bus, Image, Layout, Mapper, Module, Plan, Shape }
import io

// The number that this process has had so far.
fn page_faults() -> Int {
  (_, after_name) = io.read("/proc/self/stat").cut_last(')')
  minor_faults = (after_name else panic("stat has a name")).words().get(7)
  minor_faults?.to_int() else panic("stat has a count of faults")
}

// The bits are assigned one at a time and backward, so that each needs a step.
fn make_layout(module_count: Size) -> Layout {
  bit_count = module_count * 16
  shape = Shape { input_words: bit_count.ceil_div(64), output_words: bit_count.ceil_div(64) }
  inputs = List.filled_by(bit_count, i => {
    Assignment { address: bit_count - 1 - i, module: u32(i / 16), bit: i % 16 }
  })

  Layout {
    shape,
    modules: List.filled_by(module_count, id => {
      Module { id: u32(id), input_bits: 16, output_bits: 16 }
    }),
    inputs,
    outputs: inputs.map(a => Assignment { ..a, address: shape.first_output() + a.address }),
  }
}

fn faults_in_first_cycle(layout: Layout) -> Int {
  var mapper = Mapper.new(Plan.compile(layout)), image = Image.new(layout.shape)
  var bus = Bus.new(layout.modules)
  _ = page_faults()  // Reading the count needs memory too.
  before = page_faults()
  mapper.begin_cycle(bus, edit image)
  mapper.end_cycle(image, edit bus)
  page_faults() - before
}

fn main() -> u8 {
  _ = faults_in_first_cycle(make_layout(4))  // This loads the code.
  faults = faults_in_first_cycle(make_layout(4096))
  Console.print("{faults} page faults")
  if faults == 0 { 0 } else { 1 }
}
