// Times cycles on cabinets of several sizes, and checks each one's bits against a plain loop.
//
// Every module has 16 inputs and 16 outputs. The program copies nothing, so a cycle's time is just
// the two transfers. With no arguments, it times cabinets of 32 and 4,096 modules. One time is with
// every third address forced. The last two are for the same layout with a time limit, a guard on
// each module and mixed safe states.

import imagemap { Assignment, Bus, Image, Layout, Mapper, Module, Plan, SafeState, Shape }
import random { Rng }

const module_bits = 16

// In order, the addresses follow the bus. The others deal them out by the module or by the bit.
table Wiring       | width: Int | is_shuffled: Bool {
  in_order         | 16         | false
  shuffled_modules | 16         | true
  shuffled_bits    | 1          | true
}

fn assignments(edit rng: Rng, wiring: Wiring, bit_count: Size, start: Size) -> List<Assignment> {
  var sources = List.filled_by(bit_count / wiring.width, i => i * wiring.width)
  if wiring.is_shuffled { rng.shuffle(edit sources) }
  List.filled_by(sources.size, i => Assignment {
    address: start + i * wiring.width,
    module: u32(sources[i] / module_bits),
    bit: sources[i] % module_bits,
    width: wiring.width,
  })
}

fn make_layout(edit rng: Rng, wiring: Wiring, module_count: Size) -> Layout {
  bit_count = module_count * module_bits
  shape = Shape { input_words: bit_count.ceil_div(64), output_words: bit_count.ceil_div(64) }
  Layout {
    shape,
    modules: List.filled_by(module_count, id => Module {
      id: u32(id),
      input_bits: module_bits,
      output_bits: module_bits,
    }),
    inputs: assignments(edit rng, wiring, bit_count, 0),
    outputs: assignments(edit rng, wiring, bit_count, shape.first_output()),
  }
}

// A module's position has to be its id.
fn has_right_bits(layout: Layout, bus: Bus, image: Image) -> Bool {
  layout.inputs.all(
    a => image.get_field(a.address, a.width) == bus.inputs(a.module, a.bit, a.width)
  )
    and layout.outputs.all(
      a => image.get_field(a.address, a.width) == bus.outputs(a.module, a.bit, a.width)
    )
}

fn has_forced_bits(layout: Layout, mapper: Mapper, bus: Bus, image: Image) -> Bool {
  for a in layout.inputs {
    for i in 0..a.width {
      sensed = bus.inputs(a.module, a.bit + i, 1) == 1
      if image.get(a.address + i) != (mapper.forced_value(a.address + i) else sensed) {
        return false
      }
    }
  }

  for a in layout.outputs {
    for i in 0..a.width {
      sent = bus.outputs(a.module, a.bit + i, 1) == 1
      if (mapper.forced_value(a.address + i) else image.get(a.address + i)) != sent { return false }
    }
  }

  true
}

fn with_protection(edit rng: Rng, layout: Layout) -> Layout {
  Layout {
    ..layout,
    outputs: layout.outputs.map(a => Assignment { ..a, safe_state: SafeState.all[rng.below(3)] }),
    time_limit_ms: 100,
    guarded: layout.modules.map(module => module.id),
  }
}

// The outputs have to have been following this image until then.
fn has_safe_states(layout: Layout, bus: Bus, image: Image) -> Bool {
  layout.outputs.all(a => {
    expected: u64? = match a.safe_state {
      :off => 0
      :on => (u64(1) << a.width) - 1
      :keep => image.get_field(a.address, a.width)
    }

    expected == bus.outputs(a.module, a.bit, a.width)
  })
}

fn run_cycle(edit mapper: Mapper, edit bus: Bus, edit image: Image) {
  mapper.begin_cycle(bus, edit image)
  mapper.end_cycle(image, edit bus)
}

// Returns the mean time of a call, in microseconds, over at least a tenth of a second.
fn microseconds<E>(work: fn() fails E) -> F64 fails E {
  var rounds = 1
  loop {
    start = Clock.monotonic()
    for _ in 0..rounds { work() }
    elapsed = Clock.monotonic() - start
    if elapsed >= 100ms { return F64(elapsed.micros()) / F64(rounds) }
    rounds *= 2
  }
}

data WrongBits { wiring: Wiring, module_count: Size }

fn measure(wiring: Wiring, module_count: Size) -> List<Text> {
  var rng = random.new(1)
  layout = make_layout(edit rng, wiring, module_count)
  var mapper = Mapper.new(Plan.compile(layout)), image = Image.new(layout.shape)
  var bus = Bus.new(layout.modules)
  var other_bus = Bus.new(layout.modules + [Module { id: 0xffff_ffff }])
  for i in 0..module_count {
    bus.set_inputs(i, 0, module_bits, rng.next() & 0xffff)
    image.set_field(layout.shape.first_output() + i * module_bits, module_bits, rng.next() & 0xffff)
  }

  compile = microseconds(() => mapper.stage(Plan.compile(layout)))
  two_changes = microseconds(() => {
    run_cycle(edit mapper, edit other_bus, edit image)
    run_cycle(edit mapper, edit bus, edit image)
  })

  cycle = microseconds(() => run_cycle(edit mapper, edit bus, edit image))
  if not has_right_bits(layout, bus, image) { fail WrongBits { wiring, module_count } }

  for address in 0..layout.shape.bit_count() by 3 { mapper.force(address, address % 2 == 0) }
  forced = microseconds(() => run_cycle(edit mapper, edit bus, edit image))
  if not has_forced_bits(layout, mapper, bus, image) { fail WrongBits { wiring, module_count } }

  mapper.release_all()
  run_cycle(edit mapper, edit bus, edit image)
  if not has_right_bits(layout, bus, image) { fail WrongBits { wiring, module_count } }

  protected = with_protection(edit rng, layout)
  mapper.stage(Plan.compile(protected))
  waiting = microseconds(() => run_cycle(edit mapper, edit bus, edit image))
  if not has_safe_states(protected, bus, image) { fail WrongBits { wiring, module_count } }

  mapper.acknowledge_all()
  running = microseconds(() => run_cycle(edit mapper, edit bus, edit image))
  if not has_right_bits(protected, bus, image) { fail WrongBits { wiring, module_count } }
  bus.pass_time(100)
  if not has_safe_states(protected, bus, image) { fail WrongBits { wiring, module_count } }

  times =
    [cycle, two_changes / 2.0, compile, forced, running, waiting].map(time => time.to_fixed(2))
  ["{module_count}", "{wiring.name}", "{mapper.step_count()}"] + times
}

fn print_row(cells: [Text]) {
  Console.print(cells.map(cell => cell.pad_start(17)).join(""))
}

data NotACount {}

fn main() {
  var counts = List<Size>()
  for arg in Env.args() {
    counts.push(Size.of(arg.to_int() else fail NotACount {}) else fail NotACount {})
  }

  if counts.is_empty() { counts = [32, 4096] }

  times: List<Text> = ["cycle", "after change", "compile", "forced", "protected", "all waiting"]
  print_row(["modules", "wiring", "steps"] + times.map(time => "{time}, us"))
  for count in counts {
    for wiring in Wiring.all { print_row(measure(wiring, count)) }
  }
}
