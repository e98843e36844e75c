// A cabinet with a motor and some lamps, for the tests of buses and overruns.

import imagemap { Assignment, Bus, Image, Layout, Mapper, Module, ModuleId, Plan, Shape, Status }
import ./cabinet { Rig }

pub const motor = Module { id: 1, output_bits: 1 }
pub const lamps = Module { id: 2, output_bits: 8 }

pub const unprotected = Layout {
  shape: Shape { input_words: 0, output_words: 1 },
  modules: [motor, lamps],
  outputs: [
    Assignment { address: 0, module: motor.id },
    Assignment { address: 1, module: lamps.id },
  ],
}

// The program asks for the motor and the first lamp.
pub fn rig_with(layout: Layout, take bus: Bus) -> Rig {
  var image = Image.new(layout.shape)
  image.set_field(0, 2, 0b11)
  Rig { mapper: Mapper.new(Plan.compile(layout)), bus, image }
}

pub const guarded_motor = Layout { ..unprotected, guarded: [motor.id], time_limit_ms: 100 }

// The motor has been acknowledged, and is running.
pub fn started_motor(layout: Layout = guarded_motor) -> Rig {
  var rig = rig_with(layout, Bus.new([motor, lamps], number: 1))
  rig.cycle()
  rig.mapper.acknowledge(motor.id)
  rig.cycle()
  expect shows(rig, motor.id) == (:present, true)
  rig
}

// A module's status, and whether its first output is on.
pub fn shows(rig: Rig, id: ModuleId) -> (Status?, Bool) {
  (rig.mapper.status(id), rig.outputs(id).starts_with("1"))
}
