// Takes a cabinet through each kind of change, and fails if any transfer has a page fault. That's
// how Linux allocates memory that was only reserved, and `claim never allocates` can't see it. It
// does the same for acknowledging, forcing and releasing, and for letting time pass.
//
// The arguments are the number of modules, the bits in each, the width of each assignment, and 1
// for a layout with guards, safe states and a time limit, or 0 for one without.

import imagemap { Assignment, Bus, Image, Layout, Mapper, Module, Plan, SafeState, Shape }
import io

// The number that this process has had so far.
fn page_faults() -> Int {
  (_, after_name) = io.read("/proc/self/stat").cut_last(')')
  minor_faults = (after_name else panic("stat has a name")).words().get(7)
  minor_faults?.to_int() else panic("stat has a count of faults")
}

// The assignments run backward, so that no two of them can be joined.
fn make_layout(module_count: Size, module_bits: Size, width: Size) -> Layout {
  bit_count = module_count * module_bits
  shape = Shape { input_words: bit_count.ceil_div(64), output_words: bit_count.ceil_div(64) }
  inputs = List.filled_by(bit_count / width, i => Assignment {
    address: bit_count - (i + 1) * width,
    module: u32(i * width / module_bits),
    bit: i * width % module_bits,
    width,
  })

  Layout {
    shape,
    modules: List.filled_by(module_count, id => {
      Module { id: u32(id), input_bits: module_bits, output_bits: module_bits }
    }),
    inputs,
    outputs: inputs.map(a => Assignment { ..a, address: shape.first_output() + a.address }),
  }
}

fn with_protection(layout: Layout) -> Layout {
  Layout {
    ..layout,
    outputs: List.filled_by(layout.outputs.size, i => {
      Assignment { ..layout.outputs[i], safe_state: SafeState.all[(i + 1) % 3] }
    }),
    time_limit_ms: 100,
    guarded: layout.modules.map(module => module.id),
  }
}

type Rig { mapper: Mapper, image: Image, complaints: List<Text> = [] }

fn Rig.cycle(edit self, edit bus: Bus, occasion: Str, milliseconds: u64 = 0, forced: [Size] = []) {
  _ = page_faults()  // Reading the count needs memory too.
  before = page_faults()
  for address in forced { @mapper.force(address, true) }
  @mapper.begin_cycle(bus, edit @image)
  @mapper.acknowledge(0)
  @mapper.acknowledge_all()
  @mapper.end_cycle(@image, edit bus)
  bus.pass_time(milliseconds)
  if forced.first() is some(address) {
    @mapper.release(address)
    @mapper.release_all()
  }

  faults = page_faults() - before
  if faults > 0 { @complaints.push("{faults} page faults {occasion}") }
}

fn complaints(layout: Layout) -> List<Text> {
  var rig = Rig { mapper: Mapper.new(Plan.compile(layout)), image: Image.new(layout.shape) }
  var empty = Bus.new([]), bus = Bus.new(layout.modules)
  rig.cycle(edit empty, "in the first cycle")
  rig.cycle(edit bus, "when the modules arrive")

  bus.plug(0, Module { id: 0xffff_ffff, input_bits: 61, output_bits: 61 })
  rig.cycle(edit bus, "when they're shifted")

  rig.mapper.stage(Plan.compile(layout))
  rig.cycle(edit bus, "after a replacement")

  var plan = Plan.compile(layout)
  plan.link(empty)
  rig.mapper.stage(plan)
  rig.cycle(edit bus, "after a replacement that was linked to another bus")

  rig.cycle(edit bus, "as time passes", milliseconds: 100)
  rig.cycle(edit bus, "after that time")

  ends: List<Size> = [0, layout.shape.first_output(), layout.shape.bit_count() - 1]
  rig.cycle(edit bus, "with the first forces", forced: ends)
  rig.complaints
}

data BadArguments {}

fn main() -> u8 {
  sizes = Env.args().map(arg => Size.of(arg.to_int() else -1) else fail BadArguments {})
  [module_count, module_bits, width, is_protected] = sizes else fail BadArguments {}

  _ = complaints(with_protection(make_layout(4, 256, 128)))  // This loads the code.
  layout = make_layout(module_count, module_bits, width)
  found = complaints(if is_protected == 1 { with_protection(layout) } else { layout })
  for complaint in found { Console.print("{sizes}: {complaint}") }
  if found.is_empty() { 0 } else { 1 }
}
