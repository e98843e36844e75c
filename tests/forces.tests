// Forcing and releasing addresses.

import imagemap { Assignment, Layout, Mapper, Module, Plan, Shape }
import ./motor_cabinet { guarded_motor, motor, started_motor }
import ./relay_cabinet { relay_layout, relay_program, relays }
import ./rig { Rig }

const switches = Module { id: 1, input_bits: 8 }
const valves = Module { id: 2, output_bits: 4 }
const horn = Module { id: 3, output_bits: 1 }

// Address 65 drives one of the valves, and the horn too.
const layout = Layout {
  shape: Shape { input_words: 1, output_words: 1 },
  modules: [switches, valves, horn],
  inputs: [Assignment { address: 0, module: switches.id, width: 8 }],
  outputs: [
    Assignment { address: 64, module: valves.id, width: 4 },
    Assignment { address: 65, module: horn.id },
  ],
}

fn field(rig: Rig) -> u64? { rig.image.get_field(0, 8) }

fn outputs(rig: Rig) -> (Text, Text) { (rig.outputs(valves.id), rig.outputs(horn.id)) }

fn started() -> Rig {
  var rig = Rig.new(layout)
  rig.bus.set_inputs(0, 0, 8, 5)
  rig.image.set(64, true)
  rig.cycle()
  expect field(rig) == 5 and outputs(rig) == ("1000", "0")
  rig
}

test "the mapper says at once how many addresses are forced, and to what" {
  var mapper = started().mapper
  expect mapper.forced_count() == 0 and every at in 0..128 { mapper.forced_value(at) is none }

  mapper.force(1, true)
  mapper.force(100, false)
  mapper.force(100, false)
  expect mapper.forced_count() == 2
  expect mapper.forced_value(1) == true and mapper.forced_value(100) == false

  for _ in 0..2 {
    mapper.release(1)
    expect mapper.forced_count() == 1 and mapper.forced_value(1) is none
  }

  mapper.release_all()
  expect mapper.forced_count() == 0 and mapper.forced_value(100) is none
}

test "a forced input reads as its value from the next cycle, and its module is left alone" {
  var rig = started()
  rig.mapper.force(1, true)
  rig.mapper.force(2, false)
  expect rig.mapper.forced_count() == 2 and field(rig) == 5

  rig.cycle()
  expect field(rig) == 3 and rig.image.words[0] == 3 and rig.bus.inputs(0, 0, 8) == 5
  expect rig.image.get(1) == true and rig.image.get(2) == false

  rig.bus.set_inputs(0, 0, 8, 252)
  rig.cycle()
  expect field(rig) == 250

  rig.mapper.release(2)
  rig.cycle()
  expect field(rig) == 254
}

test "a forced input is invalid while its module isn't recognized, and stays forced" {
  var rig = started()
  is_on = each(true, false)
  rig.mapper.force(1, is_on)
  rig.cycle()

  rig.pull(switches.id)
  mismatched = Module { ..switches, input_bits: 9 }
  stand_ins: List<Module> = each([], [mismatched], [switches, switches])
  for module in stand_ins { rig.bus.plug(0, module) }
  rig.cycle()
  expect rig.image.get(1) is none and rig.image.words[0] == 0
  expect rig.mapper.forced_value(1) == is_on and rig.mapper.forced_count() == 1

  for _ in stand_ins { rig.pull(switches.id) }
  rig.bus.plug(2, switches)
  rig.cycle()
  expect field(rig) == if is_on { 2 } else { 0 }
}

test "a forced input is invalid until a layout assigns it, and then its twin isn't forced" {
  var rig = started()
  rig.mapper.force(8, true)
  rig.cycle()
  expect rig.image.get(8) is none and rig.image.words[0] == 5

  // Addresses 1 and 8 now have the same sensor.
  twin = Assignment { address: 8, module: switches.id, bit: 1 }
  rig.stage(Layout { ..layout, inputs: layout.inputs + [twin] })
  rig.cycle()
  expect rig.image.get(8) == true and field(rig) == 5
}

test "a forced output goes to every bit that it drives, and the image keeps the program's" {
  var rig = started()
  rig.mapper.force(64, false)
  rig.mapper.force(65, true)
  rig.cycle()
  expect outputs(rig) == ("0100", "1")
  expect rig.image.get(64) == true and rig.image.get(65) == false

  rig.mapper.release_all()
  expect rig.mapper.forced_count() == 0 and outputs(rig) == ("0100", "1")
  rig.cycle()
  expect outputs(rig) == ("1000", "0")
}

test "in mid-cycle, an output's force counts at that end, and an input's at the next beginning" {
  var rig = started()
  rig.begin()
  rig.mapper.force(0, false)
  rig.mapper.force(67, true)
  expect field(rig) == 5
  rig.end()
  expect rig.outputs(valves.id) == "1001"

  rig.begin()
  expect field(rig) == 4
  rig.mapper.release_all()
  rig.end()
  expect field(rig) == 4 and rig.outputs(valves.id) == "1000"
}

test "forcing again replaces the value, and releasing another address does nothing" {
  var rig = started()
  rig.mapper.force(66, true)
  rig.mapper.force(66, false)
  rig.image.set(66, true)
  expect rig.mapper.forced_count() == 1
  expect rig.mapper.forced_value(66) == false and rig.mapper.forced_value(67) is none
  rig.cycle()
  expect rig.outputs(valves.id) == "1000"

  rig.mapper.release(67)
  expect rig.mapper.forced_count() == 1
  rig.mapper.release(66)
  rig.cycle()
  expect rig.outputs(valves.id) == "1010"
}

test "a force stays with its address when modules move and the layout is replaced" {
  var rig = started()
  rig.mapper.force(1, true)
  rig.mapper.force(66, true)
  rig.pull(valves.id)
  rig.bus.plug(0, valves)
  rig.stage(Layout {
    ..layout,
    outputs: [
      Assignment { address: 64, module: valves.id, width: 2 },
      Assignment { address: 66, module: valves.id, bit: 3 },
      Assignment { address: 67, module: valves.id, bit: 2 },
      Assignment { address: 65, module: horn.id },
    ],
  })

  rig.cycle()
  expect field(rig) == 7 and rig.outputs(valves.id) == "1001" and rig.mapper.forced_count() == 2
}

test "the last input and the last output can be forced" {
  var rig = Rig.new(Layout {
    shape: layout.shape,
    modules: [Module { id: 1, input_bits: 64, output_bits: 64 }],
    inputs: [Assignment { address: 0, module: 1, width: 64 }],
    outputs: [Assignment { address: 64, module: 1, width: 64 }],
  })

  rig.mapper.force(63, true)
  rig.mapper.force(127, true)
  rig.cycle()
  expect rig.image.get_field(0, 64) == 1 << 63 and rig.bus.outputs(0, 0, 64) == 1 << 63
}

test "a new mapper has no forces, even with the old one's image and bus" {
  var rig = started()
  rig.mapper.force(1, true)
  rig.mapper.force(65, true)
  rig.cycle()

  rig.mapper = Mapper.new(Plan.compile(layout))
  rig.cycle()
  expect rig.mapper.forced_count() == 0 and field(rig) == 5 and outputs(rig) == ("1000", "0")
}

test "a forced output drives nothing that the layout doesn't assign or recognize" {
  var rig = started()
  for address in 64..128 { rig.mapper.force(address, true) }
  rig.stage(Layout {
    ..layout,
    outputs: [Assignment { address: 64, module: valves.id }, layout.outputs[1]],
  })

  rig.pull(horn.id)
  rig.bus.plug(0, Module { ..horn, output_bits: 2 })
  rig.cycle()
  expect outputs(rig) == ("1000", "00") and rig.mapper.forced_count() == 64
}

// Forces each of the relays' outputs to the opposite of its safe state, or if that's keep, of what
// the program wrote.
fn with_forced_relays(guarded: List<u32>) -> Rig {
  var rig = Rig.new(Layout { ..relay_layout, guarded }, relay_program)
  for at, is_on in [true, false, false, true] { rig.mapper.force(64 + at, is_on) }
  rig
}

test "a module that waits has its safe states whatever is forced, but its inputs can be forced" {
  var rig = with_forced_relays(guarded: [relays.id])
  rig.mapper.force(8, true)
  rig.cycle()
  expect rig.shows(relays.id) == (:waiting, "01000") and rig.image.get(8) == true

  rig.mapper.acknowledge(relays.id)
  rig.cycle()
  expect rig.shows(relays.id) == (:present, "10010")

  rig.reseat(relays.id)
  rig.cycle()
  expect rig.shows(relays.id) == (:waiting, "01000")
}

test "a trip overrides the forces until a cycle ends, and forcing doesn't put it off" {
  var rig = with_forced_relays(guarded: [])
  rig.cycle()
  rig.bus.pass_time(99)
  rig.mapper.force(64, true)
  expect rig.outputs(relays.id) == "10010"
  rig.bus.pass_time(1)
  expect rig.outputs(relays.id) == "01010" and rig.mapper.forced_count() == 4
  rig.cycle()
  expect rig.outputs(relays.id) == "10010"
}

test "keep holds a forced value after its release, for as long as the module waits" {
  var rig = with_forced_relays(guarded: [relays.id])
  rig.cycle()
  rig.mapper.acknowledge(relays.id)
  rig.cycle()
  rig.bus.pass_time(100)
  rig.mapper.release_all()
  for _ in 0..2 { rig.cycle() }
  expect rig.shows(relays.id) == (:waiting, "01010")

  rig.mapper.acknowledge(relays.id)
  rig.cycle()
  expect rig.outputs(relays.id) == "10100"
}

test "keep holds an output on that's forced off, for as long as the module waits" {
  kept = Assignment { address: 0, module: motor.id, safe_state: :keep }
  var rig = started_motor(Layout { ..guarded_motor, outputs: [kept, guarded_motor.outputs[1]] })
  rig.bus.pass_time(100)
  rig.mapper.force(0, false)
  for _ in 0..10 { rig.cycle() }
  expect rig.shows(motor.id) == (:waiting, "1")
  expect rig.mapper.forced_count() == 1

  expect rig.mapper.acknowledge(motor.id) == 1
  rig.cycle()
  expect rig.shows(motor.id) == (:present, "0")
}

test "an image with only inputs, or only outputs, can be forced" {
  (input_words, output_words) = each((2, 0), (0, 2))
  whole = [Assignment { address: 0, module: 1, width: 128 }]
  var rig = Rig.new(Layout {
    shape: Shape { input_words, output_words },
    modules: [Module { id: 1, input_bits: 128, output_bits: 128 }],
    inputs: if input_words > 0 { whole } else { [] },
    outputs: if output_words > 0 { whole } else { [] },
  })

  for address in [0, 127] { rig.mapper.force(address, true) }
  rig.cycle()
  sent: List<u64> = [rig.bus.outputs(0, 0, 64), rig.bus.outputs(0, 64, 64)]
  expect (if input_words > 0 { rig.image.words } else { sent }) == [1, 1 << 63]
  expect (if input_words > 0 { sent } else { rig.image.words }) == [0, 0]
}
