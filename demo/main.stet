// An oven's controller keeps running the same program while its cabinet is rewired. Then it hangs,
// and the heater stays off until someone presses reset.

import imagemap { Assignment, Bus, Image, Layout, Mapper, Module, ModuleId, Plan, Shape }

// The program knows only these addresses. Inputs are 0 to 63, and outputs are 64 to 127.
const shape = Shape { input_words: 1, output_words: 1 }
const door_closed = 0
const temperature = 16
const heater = 64
const fault_lamp = 65

const target_temperature = 200

fn control_oven(edit image: Image) {
  is_closed = image.get(door_closed)
  degrees = image.get_field(temperature, 16)
  image.set(heater, is_closed == true and degrees is some(d) and d < target_temperature)
  image.set(fault_lamp, is_closed is none or degrees is none)
}

const switches = Module { id: 10, input_bits: 4 }
const thermometer = Module { id: 20, input_bits: 16 }
const relays = Module { id: 30, output_bits: 4 }

const first_layout = Layout {
  shape,
  modules: [switches, thermometer, relays],
  inputs: [
    Assignment { address: door_closed, module: switches.id, bit: 2 },
    Assignment { address: temperature, module: thermometer.id, width: 16 },
  ],
  outputs: [Assignment { address: heater, module: relays.id, width: 2 }],
}

// Another maker's thermometer, which has a status byte before its reading.
const new_thermometer = Module { id: 21, input_bits: 24 }

const second_layout = Layout {
  ..first_layout,
  modules: [switches, new_thermometer, relays],
  inputs: [
    Assignment { address: door_closed, module: switches.id, bit: 2 },
    Assignment { address: temperature, module: new_thermometer.id, bit: 8, width: 16 },
  ],
}

// Without the program, the heater goes off and the fault lamp comes on.
const protected_layout = Layout {
  ..second_layout,
  outputs: [
    Assignment { address: heater, module: relays.id, bit: 0, safe_state: :off },
    Assignment { address: fault_lamp, module: relays.id, bit: 1, safe_state: :on },
  ],
  time_limit_ms: 100,
  guarded: [relays.id],
}

fn position(bus: Bus, id: ModuleId) -> Size { bus.find(id) else panic("the module is plugged in") }

fn run_cycle(edit mapper: Mapper, edit bus: Bus, edit image: Image, title: Str) {
  mapper.begin_cycle(bus, edit image)
  control_oven(edit image)
  mapper.end_cycle(image, edit bus)

  door = show(image.get_field(door_closed, 1))
  degrees = show(image.get_field(temperature, 16))
  Console.print("{title}\n  door {door}, temperature {degrees}, {show_outputs(bus)}")
  if mapper.status(relays.id) is some(status) and status != :present {
    Console.print("  the relays' status is {status.name}")
  }
}

fn show_outputs(bus: Bus) -> Text {
  at = position(bus, relays.id)
  "heater {bus.outputs(at, 0, 1)}, fault lamp {bus.outputs(at, 1, 1)}"
}

fn press_reset(edit mapper: Mapper, edit bus: Bus, edit image: Image) {
  accepted = mapper.acknowledge_all().with_noun("module", "modules")
  run_cycle(edit mapper, edit bus, edit image, "Reset is pressed, which acknowledges {accepted}:")
}

fn show(reading: u64?) -> Text {
  if reading is some(value) { "{value}" } else { "invalid" }
}

fn main() {
  var mapper = Mapper.new(Plan.compile(first_layout)), image = Image.new(shape)
  var bus = Bus.new([thermometer, switches, relays])
  bus.set_inputs(position(bus, switches.id), 2, 1, 1)
  bus.set_inputs(position(bus, thermometer.id), 0, 16, 180)
  run_cycle(edit mapper, edit bus, edit image, "As built:")

  bus.unplug(position(bus, relays.id))
  bus.plug(0, relays)
  run_cycle(edit mapper, edit bus, edit image, "The relays are moved to the front:")

  bus.unplug(position(bus, thermometer.id))
  run_cycle(edit mapper, edit bus, edit image, "The thermometer is pulled out:")

  slip = Assignment { address: fault_lamp, module: relays.id, bit: 0 }
  mapper.stage(Plan.compile(Layout {
    ..second_layout,
    outputs: second_layout.outputs + [slip],
  })) catch refusal {
    Console.print("A layout is refused:\n  {refusal}")
  }

  bus.plug(bus.modules.size, new_thermometer)
  bus.set_inputs(position(bus, new_thermometer.id), 8, 16, 175)
  mapper.stage(Plan.compile(second_layout))
  run_cycle(edit mapper, edit bus, edit image, "Another model is fitted, with a new layout:")

  mapper.stage(Plan.compile(protected_layout))
  run_cycle(edit mapper, edit bus, edit image, "The relays get a guard and a time limit:")
  press_reset(edit mapper, edit bus, edit image)

  bus.pass_time(100)
  Console.print("The program hangs for 100 ms, and the relays trip:\n  {show_outputs(bus)}")
  run_cycle(edit mapper, edit bus, edit image, "The program runs again:")
  run_cycle(edit mapper, edit bus, edit image, "A cycle later:")
  press_reset(edit mapper, edit bus, edit image)

  Console.print("\nEach cycle now runs:\n{mapper.listing().trim_end()}")
}
