// A force changes just its own address, lasts until it's released, and never hides a fault.

part of proved

// Whatever else is forced, an input reads the same.
pub proof fn a_force_changes_no_other_input(
  layout: Layout,
  bus: Bus,
  address: Size,
  forces: [Bool?],
  image: Image,
  other_forces: [Bool?],
  other_image: Image,
) {
  require address < layout.shape.first_output()
  require force_at(forces, address) == force_at(other_forces, address)
  require shows_inputs(layout, forces, bus, image),
    shows_inputs(layout, other_forces, bus, other_image)
  claim image.value_at(address) == other_image.value_at(address)
}

// No force leaves a mark on what the program wrote, and none ends but by its own release. That
// holds through a cycle with another layout, on any buses, and whatever is done to other addresses.
pub fn a_force_lasts_and_leaves_the_program_alone(
  edit mapper: Mapper,
  edit image: Image,
  bus: Bus,
  take replacement: Plan,
  edit rewired_bus: Bus,
  address: Size,
  other: Size,
  is_on: Bool,
) -> Bool? {
  require image.shape == mapper.shape(), address != other
  require address < image.shape.bit_count(), other < image.shape.bit_count()
  claim result == is_on and mapper.forced_count() > 0
  claim image.has_outputs_of(old image)

  mapper.force(address, is_on)
  mapper.force(other, not is_on)
  mapper.stage(replacement) catch _ {}
  mapper.begin_cycle(bus, edit image)
  mapper.acknowledge_all()
  mapper.end_cycle(image, edit rewired_bus)
  mapper.release(other)
  mapper.forced_value(address)
}

// A forced input reads as its value in the next cycle, but never hides that no module supplies it.
pub fn a_forced_input_shows_unless_it_is_invalid(
  edit mapper: Mapper,
  edit image: Image,
  bus: Bus,
  address: Size,
  is_on: Bool,
) -> Bool? {
  require image.shape == mapper.shape(), address < image.shape.first_output()
  claim mapper.is_fooled_by(bus)
    or result == if is_supplied(mapper.layout(), bus.modules, address) { is_on } else { none }

  mapper.force(address, is_on)
  mapper.begin_cycle(bus, edit image)
  image.get(address)
}

// A force that's made in mid-cycle reaches every bit that its address drives at that cycle's end,
// whatever the program wrote. But it never moves a waiting module out of its safe states.
pub fn a_forced_output_is_sent_unless_its_module_waits(
  edit mapper: Mapper,
  image: Image,
  edit bus: Bus,
  address: Size,
  is_on: Bool,
) {
  require image.shape == mapper.shape(), mapper.is_in_cycle, address < image.shape.bit_count()
  claim mapper.is_fooled_by(bus) or every a in mapper.layout().outputs {
    every at in 0..bus.modules.size {
      if a.address <= address < a.address + a.width
          and is_recognized_at(mapper.layout(), bus.modules, a.module, at) {
        bus.output_at(at, a.bit + address - a.address)
          == if mapper.held().has(a.module) {
            safe_value(a.safe_state, (old bus).output_at(at, a.bit + address - a.address))
          } else {
            is_on
          }
      }
    }
  }

  mapper.force(address, is_on)
  mapper.end_cycle(image, edit bus)
}
