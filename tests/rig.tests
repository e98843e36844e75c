// A mapper with its bus and its image, for the tests to drive.

import imagemap { Bus, Image, Layout, Mapper, ModuleId, Plan, Status }

pub data Rig { mapper: Mapper, bus: Bus, image: Image }

// `program` is the addresses that the program has turned on. With no bus given, it gets one that
// has just the layout's modules.
pub fn Rig.new(layout: Layout, program: [Size] = [], take bus: Bus? = none) -> Rig {
  var image = Image.new(layout.shape)
  for address in program { image.set(address, true) }
  Rig { mapper: Mapper.new(Plan.compile(layout)), bus: bus else Bus.new(layout.modules), image }
}

pub fn Rig.begin(edit self) { @mapper.begin_cycle(@bus, edit @image) }

pub fn Rig.end(edit self) { @mapper.end_cycle(@image, edit @bus) }

pub fn Rig.cycle(edit self) {
  @begin()
  @end()
}

pub fn Rig.stage(edit self, replacement: Layout) { @mapper.stage(Plan.compile(replacement)) }

pub fn Rig.pull(edit self, id: ModuleId) { @bus.unplug(@position(id)) }

// Pulls a module, and plugs it back into the same place.
pub fn Rig.reseat(edit self, id: ModuleId) {
  position = @position(id)
  module = @bus.unplug(position)
  @bus.plug(position, module)
}

// A module's status and its outputs.
pub fn Rig.shows(self, id: ModuleId) -> (Status?, Text) { (@mapper.status(id), @outputs(id)) }

// The outputs of the first module with this id, from its output 0 upward.
pub fn Rig.outputs(self, id: ModuleId) -> Text { @outputs_at(@position(id)) }

pub fn Rig.outputs_at(self, position: Size) -> Text {
  var text = ""
  for bit in 0..@bus.modules[position].output_bits { text.add("{@bus.outputs(position, bit, 1)}") }
  text
}

fn Rig.position(self, id: ModuleId) -> Size { @bus.find(id) else panic("the module is plugged in") }
