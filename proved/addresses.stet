// Addresses keep their meaning, however the cabinet is wired.

part of proved

// For claims: the module is at this position, and no other on the bus has its id. It's written
// apart from `is_alone` in core/promises.stet, so that it would show a slip there.
spec fn is_only_at(bus: Bus, module: Module, position: Size) -> Bool {
  bus.modules.get(position) == module
    and every at, other in bus.modules { at == position or other.id != module.id }
}

// A plan keeps its layout sorted, and that changes nothing for the layout as it was written.
pub proof fn order_does_not_matter(
  sorted: Layout,
  written: Layout,
  forces: [Bool?],
  held: [ModuleId],
  bus: Bus,
  image: Image,
) {
  require is_reordering(sorted, written)
  claim if shows_inputs(sorted, forces, bus, image) { shows_inputs(written, forces, bus, image) }
  claim if drives_outputs(sorted, forces, held, image, bus) {
    drives_outputs(written, forces, held, image, bus)
  }
}

// No reading is made up for a module that isn't there, that has other sizes, or that has a twin.
pub proof fn a_doubtful_module_gives_no_readings(
  layout: Layout,
  forces: [Bool?],
  bus: Bus,
  image: Image,
  a: Assignment,
) {
  require is_sound(layout), layout.inputs.has(a), shows_inputs(layout, forces, bus, image)
  require (every module in bus.modules { module.id != a.module or not layout.modules.has(module) })
    or any j in 0..bus.modules.size {
      any i in 0..j {
        bus.modules[i].id == a.module and bus.modules[j].id == a.module
      }
    }

  claim every address in a.address..a.address + a.width { image.value_at(address) is none }
}

// If a module is somewhere on each of two buses, and senses the same there, then its addresses have
// the same valid readings. What else is on the buses, or is missing from them, makes no difference.
pub proof fn other_modules_never_shift_an_input(
  layout: Layout,
  forces: [Bool?],
  a: Assignment,
  module: Module,
  bus: Bus,
  at: Size,
  image: Image,
  other_bus: Bus,
  other_at: Size,
  other_image: Image,
) {
  require is_sound(layout), layout.modules.has(module), layout.inputs.has(a), a.module == module.id
  require is_only_at(bus, module, at), is_only_at(other_bus, module, other_at)
  require every bit in 0..module.input_bits {
    bus.input_at(at, bit) == other_bus.input_at(other_at, bit)
  }

  require shows_inputs(layout, forces, bus, image),
    shows_inputs(layout, forces, other_bus, other_image)
  claim every address in a.address..a.address + a.width {
    image.value_at(address) is not none and image.value_at(address) == other_image.value_at(address)
  }
}

// Unless its module is waiting or its address is forced, an output follows that one address.
// Nothing else in the image, no other force and nothing else on the bus changes it.
pub proof fn an_output_has_one_driver(
  layout: Layout,
  forces: [Bool?],
  held: [ModuleId],
  a: Assignment,
  bit: Size,
  module: Module,
  bus: Bus,
  at: Size,
  image: Image,
  other_bus: Bus,
  other_at: Size,
  other_image: Image,
  other_forces: [Bool?],
) {
  address = a.address + bit - a.bit

  require layout.modules.has(module),
    layout.outputs.has(a),
    a.module == module.id,
    a.bit <= bit < a.bit + a.width
  require is_only_at(bus, module, at), is_only_at(other_bus, module, other_at)
  require drives_outputs(layout, forces, held, image, bus),
    drives_outputs(layout, other_forces, held, other_image, other_bus)
  require not held.has(module.id),
    force_at(forces, address) is none,
    force_at(other_forces, address) is none

  claim (bus.output_at(at, bit) == other_bus.output_at(other_at, bit))
    == (image.value_at(address) == other_image.value_at(address))
}

// A module that the layout doesn't list never has an output turned on.
pub proof fn a_stranger_is_never_driven(
  layout: Layout,
  forces: [Bool?],
  held: [ModuleId],
  bus: Bus,
  image: Image,
  at: Size,
) {
  require drives_outputs(layout, forces, held, image, bus),
    at < bus.modules.size,
    not layout.modules.has(bus.modules[at])
  claim every bit in 0..bus.modules[at].output_bits { not bus.output_at(at, bit) }
}

// Both halves of a cycle move their bits by the same layout, even if another is staged between them
// and the cabinet is rewired.
pub fn a_cycle_uses_one_layout(
  edit mapper: Mapper,
  edit image: Image,
  bus: Bus,
  take replacement: Plan,
  edit rewired_bus: Bus,
) -> ProofOnly<Bool> {
  require image.shape == mapper.shape()
  claim result
  claim never panics

  spec layout = mapper.next_layout()
  spec forces = mapper.forced_values()
  mapper.begin_cycle(bus, edit image)
  spec has_read = mapper.is_fooled_by(bus) or shows_inputs(layout, forces, bus, image)
  mapper.stage(replacement) catch _ {}
  mapper.end_cycle(image, edit rewired_bus)
  proof_only(
    has_read
      and (mapper.is_fooled_by(rewired_bus)
        or drives_outputs(layout, forces, mapper.held(), image, rewired_bus))
  )
}
