// A cabinet for the tests of the watchdog, the guards and forces.

import imagemap { Assignment, Layout, Module, Shape }

pub const sensors = Module { id: 1, input_bits: 8 }
pub const relays = Module { id: 2, input_bits: 2, output_bits: 5 }
pub const lamps = Module { id: 3, output_bits: 2 }

// The relays' safe states are off, on, keep and keep, and their last output is unassigned. The
// lamps' are off and on.
pub const layout = Layout {
  shape: Shape { input_words: 1, output_words: 1 },
  modules: [sensors, relays, lamps],
  inputs: [
    Assignment { address: 0, module: 1, width: 8 },
    Assignment { address: 8, module: 2, width: 2 },
  ],
  outputs: [
    Assignment { address: 64, module: 2, bit: 0 },
    Assignment { address: 65, module: 2, bit: 1, safe_state: :on },
    Assignment { address: 66, module: 2, bit: 2, width: 2, safe_state: :keep },
    Assignment { address: 72, module: 3, bit: 0, safe_state: :off },
    Assignment { address: 73, module: 3, bit: 1, safe_state: :on },
  ],
  time_limit_ms: 100,
}

// The same layout, with the relays left out.
pub const without_relays = Layout {
  ..layout,
  modules: [sensors, lamps],
  inputs: layout.inputs.filter(a => a.module != 2),
  outputs: layout.outputs.filter(a => a.module != 2),
}

// The program asks for 10100 from the relays, and 10 from the lamps.
pub const program: List<Size> = [64, 66, 72]
