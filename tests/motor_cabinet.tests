// A cabinet with a motor and some lamps, and no inputs. Its safe states are all off.

import imagemap { Assignment, Bus, Layout, Module, Shape }
import ./rig { Rig }

pub const motor = Module { id: 1, output_bits: 1 }
pub const lamps = Module { id: 2, output_bits: 8 }

pub const motor_layout = Layout {
  shape: Shape { input_words: 0, output_words: 1 },
  modules: [motor, lamps],
  outputs: [
    Assignment { address: 0, module: motor.id },
    Assignment { address: 1, module: lamps.id },
  ],
}

// The program asks for the motor and the first lamp.
pub const motor_program: List<Size> = [0, 1]

pub const guarded_motor = Layout { ..motor_layout, guarded: [motor.id], time_limit_ms: 100 }

// The motor has been acknowledged, and is running.
pub fn started_motor(layout: Layout = guarded_motor) -> Rig {
  var rig = Rig.new(layout, motor_program, Bus.new([motor, lamps], number: 1))
  rig.cycle()
  rig.mapper.acknowledge(motor.id)
  rig.cycle()
  expect rig.shows(motor.id) == (:present, "1")
  rig
}
