// The spec's promises in a customer's words, proved from the mapper's claims. They'd show a mistake
// in core/promises.stet, which the mapper's own proofs can't.

import ./core/bus { Bus, Module, ModuleId }
import ./core/image { Image }
import ./core/layout { Assignment, Layout, is_reordering, is_sound }
import ./core/mapper { Mapper }
import ./core/plan { Plan }
import ./core/promises { drives_outputs, shows_inputs }

// A plan keeps its layout sorted, and that changes nothing for the layout as it was written.
pub proof fn order_does_not_matter(
  sorted: Layout,
  written: Layout,
  held: [ModuleId],
  bus: Bus,
  image: Image,
) {
  require is_reordering(sorted, written)
  claim if shows_inputs(sorted, bus, image) { shows_inputs(written, bus, image) }
  claim if drives_outputs(sorted, held, image, bus) { drives_outputs(written, held, image, bus) }
}

// No reading is made up for a module that isn't there, that has other sizes, or that has a twin.
pub proof fn a_doubtful_module_gives_no_readings(
  layout: Layout,
  bus: Bus,
  image: Image,
  a: Assignment,
) {
  require is_sound(layout), layout.inputs.has(a), shows_inputs(layout, bus, image)
  require (every module in bus.modules { module.id != a.module or not layout.modules.has(module) })
    or any j in 0..bus.modules.size {
      any i in 0..j {
        bus.modules[i].id == a.module and bus.modules[j].id == a.module
      }
    }

  claim every address in a.address..a.address + a.width { image.value_at(address) is none }
}

// If a module is somewhere on each of two buses, and senses the same there, then its addresses have
// the same valid readings. What else is on the buses, or is missing from them, makes no difference.
pub proof fn other_modules_never_shift_an_input(
  layout: Layout,
  a: Assignment,
  module: Module,
  bus: Bus,
  at: Size,
  image: Image,
  other_bus: Bus,
  other_at: Size,
  other_image: Image,
) {
  require is_sound(layout), layout.modules.has(module), layout.inputs.has(a), a.module == module.id
  require is_only_at(bus, module, at), is_only_at(other_bus, module, other_at)
  require every bit in 0..module.input_bits {
    bus.input_at(at, bit) == other_bus.input_at(other_at, bit)
  }

  require shows_inputs(layout, bus, image), shows_inputs(layout, other_bus, other_image)
  claim every address in a.address..a.address + a.width {
    image.value_at(address) is not none and image.value_at(address) == other_image.value_at(address)
  }
}

// Unless its module is waiting, an output follows one address. Nothing else in the image, and
// nothing else on the bus, changes it.
pub proof fn an_output_has_one_driver(
  layout: Layout,
  held: [ModuleId],
  a: Assignment,
  bit: Size,
  module: Module,
  bus: Bus,
  at: Size,
  image: Image,
  other_bus: Bus,
  other_at: Size,
  other_image: Image,
) {
  address = a.address + bit - a.bit

  require layout.modules.has(module),
    layout.outputs.has(a),
    a.module == module.id,
    a.bit <= bit < a.bit + a.width
  require is_only_at(bus, module, at), is_only_at(other_bus, module, other_at)
  require drives_outputs(layout, held, image, bus),
    drives_outputs(layout, held, other_image, other_bus)
  require not held.has(module.id)

  claim (bus.output_at(at, bit) == other_bus.output_at(other_at, bit))
    == (image.value_at(address) == other_image.value_at(address))
}

// A module that the layout doesn't list never has an output turned on.
pub proof fn a_stranger_is_never_driven(
  layout: Layout,
  held: [ModuleId],
  bus: Bus,
  image: Image,
  at: Size,
) {
  require drives_outputs(layout, held, image, bus),
    at < bus.modules.size,
    not layout.modules.has(bus.modules[at])
  claim every bit in 0..bus.modules[at].output_bits { not bus.output_at(at, bit) }
}

// Both halves of a cycle move their bits by the same layout, even if another is staged between them
// and the cabinet is rewired.
pub fn a_cycle_uses_one_layout(
  edit mapper: Mapper,
  edit image: Image,
  bus: Bus,
  take replacement: Plan,
  edit rewired_bus: Bus,
) -> ProofOnly<Bool> {
  require image.shape == mapper.shape()
  claim result
  claim never panics

  spec layout = mapper.next_layout()
  mapper.begin_cycle(bus, edit image)
  spec has_read = mapper.is_fooled_by(bus) or shows_inputs(layout, bus, image)
  mapper.stage(replacement) catch _ {}
  mapper.end_cycle(image, edit rewired_bus)
  proof_only(
    has_read
      and (mapper.is_fooled_by(rewired_bus)
        or drives_outputs(layout, mapper.held(), image, rewired_bus))
  )
}

spec fn is_only_at(bus: Bus, module: Module, position: Size) -> Bool {
  bus.modules.get(position) == module
    and every at, other in bus.modules { at == position or other.id != module.id }
}
