// A cabinet for the tests of the watchdog, the guards and forces.

import imagemap { Assignment, Bus, Image, Layout, Mapper, Module, ModuleId, Plan, Shape }

pub const sensors = Module { id: 1, input_bits: 8 }
pub const relays = Module { id: 2, input_bits: 2, output_bits: 5 }
pub const lamps = Module { id: 3, output_bits: 2 }

// The relays' safe states are off, on, keep and keep, and their last output is unassigned. The
// lamps' are off and on.
pub const layout = Layout {
  shape: Shape { input_words: 1, output_words: 1 },
  modules: [sensors, relays, lamps],
  inputs: [
    Assignment { address: 0, module: 1, width: 8 },
    Assignment { address: 8, module: 2, width: 2 },
  ],
  outputs: [
    Assignment { address: 64, module: 2, bit: 0 },
    Assignment { address: 65, module: 2, bit: 1, safe_state: :on },
    Assignment { address: 66, module: 2, bit: 2, width: 2, safe_state: :keep },
    Assignment { address: 72, module: 3, bit: 0, safe_state: :off },
    Assignment { address: 73, module: 3, bit: 1, safe_state: :on },
  ],
  time_limit_ms: 100,
}

// The same layout, with the relays left out.
pub const without_relays = Layout {
  ..layout,
  modules: [sensors, lamps],
  inputs: layout.inputs.filter(a => a.module != 2),
  outputs: layout.outputs.filter(a => a.module != 2),
}

pub data Rig { mapper: Mapper, bus: Bus, image: Image }

// The program asks for 10100 from the relays, and 10 from the lamps.
pub fn Rig.new(first_layout: Layout) -> Rig {
  var image = Image.new(layout.shape)
  for address in [64, 66, 72] { image.set(address, true) }
  Rig { mapper: Mapper.new(Plan.compile(first_layout)), bus: Bus.new(layout.modules), image }
}

pub fn Rig.begin(edit self) { @mapper.begin_cycle(@bus, edit @image) }

pub fn Rig.end(edit self) { @mapper.end_cycle(@image, edit @bus) }

pub fn Rig.cycle(edit self) {
  @begin()
  @end()
}

pub fn Rig.stage(edit self, replacement: Layout) { @mapper.stage(Plan.compile(replacement)) }

pub fn Rig.pull(edit self, id: ModuleId) { @bus.unplug(@position(id)) }

// Pulls a module, and plugs it back into the same place.
pub fn Rig.reseat(edit self, id: ModuleId) {
  position = @position(id)
  module = @bus.unplug(position)
  @bus.plug(position, module)
}

// The outputs of the first module with this id, from its output 0 upward.
pub fn Rig.outputs(self, id: ModuleId) -> Text { @outputs_at(@position(id)) }

pub fn Rig.outputs_at(self, position: Size) -> Text {
  var text = ""
  for bit in 0..@bus.modules[position].output_bits { text.add("{@bus.outputs(position, bit, 1)}") }
  text
}

fn Rig.position(self, id: ModuleId) -> Size { @bus.find(id) else panic("the module is plugged in") }
