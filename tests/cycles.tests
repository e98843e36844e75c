// Cycles with no protection, as modules move and layouts are replaced.

import imagemap { Assignment, Bus, Layout, Module, Plan, Shape, WrongShape }
import sim
import tasks
import ./rig { Rig }

const shape = Shape { input_words: 1, output_words: 1 }
const left = Module { id: 1, input_bits: 8, output_bits: 8 }
const right = Module { id: 2, input_bits: 8, output_bits: 8 }

// The left module has the first byte of each area, and the right one has the second.
const layout = Layout {
  shape,
  modules: [left, right],
  inputs: [
    Assignment { address: 0, module: left.id, width: 8 },
    Assignment { address: 8, module: right.id, width: 8 },
  ],
  outputs: [
    Assignment { address: 64, module: left.id, width: 8 },
    Assignment { address: 72, module: right.id, width: 8 },
  ],
}

// Each module's inputs read 0x11 times its id, and the program asks for 0xaa and 0xbb.
fn wired(modules: [Module]) -> Rig {
  var rig = Rig.new(layout, bus: Bus.new(modules))
  for position, module in modules { rig.bus.set_inputs(position, 0, 8, 0x11 * u64(module.id)) }
  rig.image.set_field(64, 16, 0xbbaa)
  rig
}

// The first byte of each module's outputs, along the bus.
fn output_bytes(rig: Rig) -> List<u64> {
  List.filled_by(rig.bus.modules.size, at => rig.bus.outputs(at, 0, 8))
}

test "modules in the order of their addresses take one step each way" {
  var rig = wired([left, right])
  rig.cycle()
  expect rig.image.get_field(0, 16) == 0x2211 and output_bytes(rig) == [0xaa, 0xbb]
  expect rig.mapper.step_count() == 2
  expect rig.mapper.listing() == """
    image[0] |= input frame[0] rotated left 0, mask 0x000000000000ffff
    output frame[0] |= image[1] rotated left 0, mask 0x000000000000ffff

    """
}

test "addresses stay the same when the modules are rearranged around a stranger" {
  stranger = Module { id: 3, input_bits: 53, output_bits: 51 }
  var rig = wired([right, stranger, left])
  rig.cycle()
  expect rig.image.get_field(0, 16) == 0x2211 and output_bytes(rig) == [0xbb, 0, 0xaa]
  expect rig.image.get(16) is none and rig.mapper.status(stranger.id) is none
}

test "whole words behind a stranger take one shifted copy" {
  (wide, stranger) = (Module { id: 7, input_bits: 128 }, Module { id: 9, input_bits: 5 })
  whole = Layout {
    shape: Shape { input_words: 2, output_words: 0 },
    modules: [wide],
    inputs: [Assignment { address: 0, module: wide.id, width: 128 }],
  }

  var rig = Rig.new(whole, bus: Bus.new([stranger, wide, Module { id: stranger.id }]))
  rig.begin()
  expect rig.mapper.step_count() == 1
  expect rig.mapper.listing() == "image[0..2] = input frame[0..] shifted right 5\n"
  expect rig.bus.find(stranger.id) == 0
}

test "a missing module's inputs are invalid until it's back, and the others don't shift" {
  var rig = wired([left, right])
  rig.cycle()
  rig.bus.unplug(0)
  rig.cycle()
  for address in 0..8 { expect rig.image.get(address) is none }
  expect rig.image.words[0] == 0x2200 and rig.image.get_field(8, 8) == 0x22
  expect output_bytes(rig) == [0xbb]
  expect rig.mapper.status(left.id) == :missing and rig.mapper.status(right.id) == :present

  rig.bus.plug(1, left)
  rig.bus.set_inputs(1, 0, 8, 0x77)
  rig.cycle()
  expect rig.image.get_field(0, 16) == 0x2277 and output_bytes(rig) == [0xbb, 0xaa]
}

test "a module that's pulled in mid-cycle doesn't hand its outputs to its neighbor" {
  var rig = wired([left, right])
  rig.begin()
  rig.bus.unplug(0)
  rig.end()
  expect output_bytes(rig) == [0xbb] and rig.image.get_field(0, 16) == 0x2211
}

test "a module with the right id but other sizes is neither read nor driven" {
  impostor = each(Module { ..left, input_bits: 16 }, Module { ..left, output_bits: 16 })
  var rig = wired([impostor, right])
  rig.cycle()
  expect rig.mapper.status(left.id) == :mismatched and rig.image.get(0) is none
  expect rig.image.get_field(8, 8) == 0x22 and output_bytes(rig) == [0, 0xbb]
}

test "two modules with one id are neither read nor driven" {
  var rig = wired([left, right])
  rig.cycle()
  rig.bus.plug(2, left)
  rig.cycle()
  expect rig.mapper.status(left.id) == :duplicated and rig.image.get(0) is none
  expect rig.image.get_field(8, 8) == 0x22 and output_bytes(rig) == [0, 0xbb, 0]
}

test "an id that's shared is duplicated, whichever of its modules have the right sizes" {
  impostor = Module { ..left, input_bits: 16 }
  var rig = wired([each(left, impostor), right, each(left, impostor)])
  if each(false, true) { rig.bus.plug(3, left) }
  rig.cycle()
  expect rig.mapper.status(left.id) == :duplicated and rig.image.get(0) is none
  expect rig.image.get_field(8, 8) == 0x22 and output_bytes(rig)[..3] == [0, 0xbb, 0]
}

test "a module that's swapped for one with a similar id is missed at once" {
  var rig = wired([left, right])
  rig.cycle()
  rig.bus.unplug(0)
  rig.bus.plug(0, Module { ..left, id: each(0x101, 0x1_0001, 0x100_0001) })
  rig.cycle()
  expect rig.mapper.status(left.id) == :missing and rig.image.get(0) is none
  expect output_bytes(rig) == [0, 0xbb]
}

test "a mapper is in a cycle from its beginning to its end" {
  var rig = wired([left, right])
  expect not rig.mapper.is_in_cycle and rig.mapper.status(left.id) == :missing
  rig.begin()
  rig.stage(layout)
  expect rig.mapper.is_in_cycle
  rig.end()
  expect not rig.mapper.is_in_cycle
}

test "an empty layout runs on an empty bus" {
  nothing = Shape { input_words: 0, output_words: 0 }
  var rig = Rig.new(Layout { shape: nothing, modules: [] })
  rig.cycle()
  expect rig.mapper.step_count() == 0
}

// The same addresses, with the two modules' jobs exchanged.
const crossed = Layout {
  ..layout,
  inputs: exchanged(layout.inputs),
  outputs: exchanged(layout.outputs),
}

fn exchanged(assignments: [Assignment]) -> List<Assignment> {
  assignments.map(assignment => Assignment {
    ..assignment,
    module: if assignment.module == left.id { right.id } else { left.id },
  })
}

test "a layout that's staged in mid-cycle waits for the next cycle, even if the bus changes" {
  var rig = wired([left, right])
  rig.begin()
  rig.stage(crossed)
  if each(false, true) { rig.bus.plug(2, Module { id: 3, output_bits: 8 }) }
  rig.end()
  expect rig.image.get_field(0, 16) == 0x2211 and output_bytes(rig)[..2] == [0xaa, 0xbb]
  expect rig.mapper.has_staged and rig.mapper.layout() == layout
  expect rig.mapper.next_layout() == Plan.compile(crossed).layout

  // The second of these would notice if the old plan came back.
  for _ in 0..2 {
    rig.cycle()
    expect rig.image.get_field(0, 16) == 0x1122 and output_bytes(rig)[..2] == [0xbb, 0xaa]
    expect not rig.mapper.has_staged and rig.mapper.next_layout() == rig.mapper.layout()
  }
}

test "what a replacement leaves out becomes invalid, or is turned off" {
  var rig = wired([left, right])
  rig.cycle()
  rig.stage(crossed)
  rig.stage(Layout { ..layout, inputs: [layout.inputs[1]], outputs: [layout.outputs[1]] })
  rig.cycle()
  expect rig.image.get(0) is none and rig.image.words == [0x2200, 0xbbaa]
  expect output_bytes(rig) == [0, 0xbb]
}

test "a replacement can't resize the image, and doesn't displace one that's waiting" {
  var rig = wired([left, right])
  rig.stage(crossed)
  offered = Shape { input_words: 1, output_words: 2 }
  expect rig.stage(Layout { ..layout, shape: offered }) fails WrongShape { .. }
  rig.cycle()
  expect output_bytes(rig) == [0xbb, 0xaa]
  expect WrongShape { running: shape, offered }.text()
    == "the new layout's image has 1 input and 2 output words, but the running one has 1 input and 1 output words"
}

test "a cycle that's abandoned sends nothing" {
  var rig = wired([left, right])
  rig.begin()
  rig.stage(crossed)
  rig.begin()
  expect output_bytes(rig) == [0, 0] and rig.image.get_field(0, 16) == 0x1122
}

shared type Cabinet { rig: Rig }

shared port Controller = Cabinet { begin, end, stage }

fn Cabinet.begin(edit self) -> u64? {
  @rig.begin()
  @rig.image.get_field(0, 16)
}

fn Cabinet.end(edit self) -> List<u64> {
  @rig.end()
  output_bytes(@rig)
}

fn Cabinet.stage(edit self, take plan: Plan) fails WrongShape { @rig.mapper.stage(plan) }

fn pause() { _ = tasks.sleep(Duration.from_ms(sim.one_of([0, 1, 2]))) }

fn run_cycles() {
  for _ in 0..8 {
    inputs = Controller.begin()
    pause()
    outputs = Controller.end()
    expect (inputs == 0x2211 and outputs == [0xaa, 0xbb])
      or (inputs == 0x1122 and outputs == [0xbb, 0xaa])
    pause()
  }
}

fn keep_staging(replacement: Layout) {
  for _ in 0..8 {
    pause()
    Controller.stage(Plan.compile(replacement))
  }
}

test "no cycle mixes two layouts while other tasks stage them" {
  simulate(only: [], () => {
    with Controller = Cabinet { rig: wired([left, right]) } {
      _ = tasks.all(() => run_cycles(), () => keep_staging(layout), () => keep_staging(crossed))
    }
  })
}

test "a plan that was linked ahead of time still follows the bus that it's run on" {
  var rig = wired([left, right]), plan = Plan.compile(crossed)
  plan.link(Bus.new(if each(true, false) { [left, right] } else { [right, left] }))
  rig.mapper.stage(plan)
  rig.cycle()
  expect rig.image.get_field(0, 16) == 0x1122 and output_bytes(rig) == [0xbb, 0xaa]
}
