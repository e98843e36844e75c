// A cabinet whose outputs have every kind of safe state.

import imagemap { Assignment, Layout, Module, Shape }
import ./rig { Rig }

pub const sensors = Module { id: 1, input_bits: 8 }
pub const relays = Module { id: 2, input_bits: 2, output_bits: 5 }
pub const beacons = Module { id: 3, output_bits: 2 }

// The relays' safe states are off, on, keep and keep, and their last output is unassigned. The
// beacons' are off and on.
pub const relay_layout = Layout {
  shape: Shape { input_words: 1, output_words: 1 },
  modules: [sensors, relays, beacons],
  inputs: [
    Assignment { address: 0, module: sensors.id, width: 8 },
    Assignment { address: 8, module: relays.id, width: 2 },
  ],
  outputs: [
    Assignment { address: 64, module: relays.id, bit: 0 },
    Assignment { address: 65, module: relays.id, bit: 1, safe_state: :on },
    Assignment { address: 66, module: relays.id, bit: 2, width: 2, safe_state: :keep },
    Assignment { address: 72, module: beacons.id, bit: 0, safe_state: :off },
    Assignment { address: 73, module: beacons.id, bit: 1, safe_state: :on },
  ],
  time_limit_ms: 100,
}

// The same layout, with the relays left out.
pub const without_relays = Layout {
  ..relay_layout,
  modules: [sensors, beacons],
  inputs: relay_layout.inputs.filter(a => a.module != relays.id),
  outputs: relay_layout.outputs.filter(a => a.module != relays.id),
}

// The program asks for 10100 from the relays, and 10 from the beacons.
pub const relay_program: List<Size> = [64, 66, 72]

// Nothing is guarded, and one cycle has started the timers.
pub fn running_relays() -> Rig {
  var rig = Rig.new(relay_layout, relay_program)
  rig.cycle()
  rig
}

pub const guarded_relays = Layout { ..relay_layout, guarded: [relays.id] }

// The relays have been acknowledged, and are running.
pub fn started_relays() -> Rig {
  var rig = Rig.new(guarded_relays, relay_program)
  expect rig.mapper.acknowledge(relays.id) == 0
  rig.cycle()
  expect rig.shows(relays.id) == (:waiting, "01000") and rig.image.get(8) is not none
  expect rig.shows(beacons.id) == (:present, "10")

  rig.begin()
  expect rig.mapper.acknowledge(relays.id) == 1
  rig.end()
  expect rig.shows(relays.id) == (:waiting, "01000")
  rig.cycle()
  expect rig.shows(relays.id) == (:present, "10100")
  rig
}
