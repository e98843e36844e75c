import random { Rng }

const shape = Shape { input_words: 1, output_words: 1 }

const modules: List<Module> = [
  Module { id: 2, input_bits: 16, output_bits: 8 },
  Module { id: 1, input_bits: 8, output_bits: 16 },
]

fn wire(address: Size, module: ModuleId, bit: Size, width: BitCount) -> Assignment {
  Assignment { address, module, bit, width }
}

fn verdict(inputs: [Assignment] = [], outputs: [Assignment] = []) -> Text {
  _ = check(Layout { shape, modules, inputs, outputs }) catch refusal { return refusal.text() }
  "accepted"
}

test "an output bit can't be driven from two places, however far apart they're listed" {
  expect verdict(outputs: [wire(100, 1, 7, 4), wire(80, 2, 0, 8), wire(64, 1, 0, 8)])
    == "output 7 of module 1 is driven by both address 71 and address 100"

  expect verdict(outputs: [wire(64, 1, 0, 1), wire(64, 1, 0, 1)])
    == "output 0 of module 1 is driven by both address 64 and address 64"
}

test "an address can't be fed from two places" {
  expect verdict(inputs: [wire(7, 2, 3, 1), wire(0, 1, 0, 8)])
    == "address 7 is fed by both input 7 of module 1 and input 3 of module 2"
}

test "one source may go to several places" {
  expect verdict(inputs: [wire(0, 1, 0, 8), wire(8, 1, 0, 8)]) == "accepted"
  expect verdict(outputs: [wire(64, 1, 0, 8), wire(64, 1, 8, 8), wire(64, 2, 0, 8)]) == "accepted"
}

test "an assignment has to stay inside a listed module" {
  expect verdict(inputs: [wire(0, 3, 0, 1)])
    == "the input assignment at address 0 names module 3, which the layout doesn't list"

  expect verdict(inputs: [wire(0, 1, 1, 8)])
    == "the input assignment at address 0 goes past the inputs of module 1"

  expect verdict(outputs: [wire(64, 2, 1 << 56, 1 << 56)])
    == "the output assignment at address 64 goes past the outputs of module 2"
}

test "an assignment has to stay inside its own part of the image" {
  expect verdict([wire(56, 1, 0, 8)], [wire(120, 2, 0, 8)]) == "accepted"
  expect verdict(inputs: [wire(57, 1, 0, 8)])
    == "the input assignment at address 57 doesn't fit in the image's inputs"

  address = each(63, 121, 1 << 56)
  expect verdict(outputs: [wire(address, 2, 0, 8)])
    == "the output assignment at address {address} doesn't fit in the image's outputs"
}

test "a module can't be listed twice" {
  layout = Layout { shape, modules: modules + [Module { id: 2 }] }
  expect check(layout) fails :duplicate_module(2)
  expect Refusal.duplicate_module(2).text() == "module 2 is listed twice"
}

test "an input can't have a safe state" {
  safe_state = each(SafeState.on, SafeState.keep)
  expect verdict(outputs: [Assignment { address: 64, module: 1, safe_state }]) == "accepted"
  expect verdict(inputs: [Assignment { address: 3, module: 1, safe_state }])
    == "the input assignment at address 3 has a safe state, which only outputs can"
}

test "a time limit can be anything but 0" {
  expect check(Layout { shape, modules, time_limit_ms: each(1, u64.max_value()) }) succeeds
  expect check(Layout { shape, modules, time_limit_ms: 0 }) fails :zero_time_limit
  expect Refusal.zero_time_limit.text() == "the time limit is 0 ms, which no cycle could meet"
}

test "only a listed module can be guarded" {
  expect check(Layout { shape, modules, guarded: [1, 2, 1] }) succeeds
  expect check(Layout { shape, modules, guarded: [1, 3] }) fails :unknown_guarded_module(3)
  expect Refusal.unknown_guarded_module(3).text()
    == "module 3 is guarded, but the layout doesn't list it"
}

type Id = u32 where 1 <= it <= 2
type Start = Int where 0 <= it <= 5
type Few = Int where 1 <= it <= 3

test "a layout is refused exactly when a bit has two sources" (wires: List<(Id, Start, Few)>) {
  var inputs = List<Assignment>(), outputs = List<Assignment>()
  var fed = Map<Int, Int>(), driven = Map<(u32, Int), Int>()
  for (id, start, width) in wires {
    inputs.push(wire(start, id, 0, width))
    outputs.push(wire(64, id, start, width))
    for at in start..start + width {
      fed.increment(at)
      driven.increment((id, at))
    }

    expect (verdict(inputs: inputs) == "accepted") == fed.all((_, count) => count == 1)
    expect (verdict(outputs: outputs) == "accepted") == driven.all((_, count) => count == 1)
  }
}

test "the largest shape can be checked without an overflow" {
  largest = Shape { input_words: (1 << 50) - 1, output_words: 1 }
  last = (1 << 56) - 1
  expect check(Layout { shape: largest, modules, outputs: [wire(last, 1, 0, 1)] }) succeeds
  expect check(Layout {
    shape: largest,
    modules,
    outputs: [wire(last, 1, 0, 2)],
  }) fails :outside_image(_, _)
}

// Whether a refusal names things that are in the layout, and says what's true of them.
fn is_true_of(refusal: Refusal, layout: Layout) -> Bool {
  match refusal {
    :duplicate_module(id) => layout.modules.count(module => module.id == id) > 1
    :unknown_module(direction, a) =>
      lists(layout, direction, a) and layout.modules.all(module => module.id != a.module)
    :outside_module(direction, a) => lists(layout, direction, a) and layout.modules.any(module => {
      size = if direction == :input { module.input_bits } else { module.output_bits }
      module.id == a.module and a.bit + a.width > size
    })
    :outside_image(direction, a) => {
      start = if direction == :input { 0 } else { 64 }
      lists(layout, direction, a) and (a.address < start or a.address + a.width > start + 64)
    }
    :input_fed_twice(a, b) =>
      has_both(layout.inputs, a, b) and overlap(a.address, a.width, b.address, b.width)
    :output_driven_twice(a, b) => has_both(layout.outputs, a, b)
      and a.module == b.module
      and overlap(a.bit, a.width, b.bit, b.width)
    :input_with_safe_state(a) => layout.inputs.has(a) and a.safe_state != :off
    :zero_time_limit => layout.time_limit_ms == 0
    :unknown_guarded_module(id) =>
      layout.guarded.has(id) and layout.modules.all(module => module.id != id)
  }
}

fn lists(layout: Layout, direction: Direction, a: Assignment) -> Bool {
  if direction == :input { layout.inputs.has(a) } else { layout.outputs.has(a) }
}

fn has_both(assignments: [Assignment], a: Assignment, b: Assignment) -> Bool {
  assignments.has(a) and assignments.count(other => other == b) > if a == b { 1 } else { 0 }
}

fn overlap(start: Size, width: Size, other_start: Size, other_width: Size) -> Bool {
  max(start, other_start) < min(start + width, other_start + other_width)
}

// Returns up to three assignments around the border between the inputs and the outputs.
fn any_wires(edit rng: Rng, lowest_address: Size) -> List<Assignment> {
  List.filled_by(rng.below(4), _ => {
    id = if rng.chance(0.05) { 3 } else { 1 + rng.below(2) }
    Assignment {
      ..wire(lowest_address + rng.below(12), u32(id), rng.below(7), 1 + rng.below(4)),
      safe_state: if rng.chance(0.1) { SafeState.all[rng.below(3)] } else { :off },
    }
  })
}

test "a refusal's reason is true of the layout" (seed: Int) {
  var rng = random.new(seed)
  for _ in 0..50 {
    layout = Layout {
      shape,
      modules: if rng.chance(0.05) { modules + [Module { id: 1 }] } else { modules },
      inputs: any_wires(edit rng, 51),
      outputs: any_wires(edit rng, 63),
      time_limit_ms: if rng.chance(0.2) { u64(rng.below(3)) } else { none },
      guarded: List.filled_by(rng.below(2), _ => u32(1 + rng.below(3))),
    }

    _ = check(layout) catch refusal { expect is_true_of(refusal, layout) }
  }
}
