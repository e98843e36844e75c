// The spec's promises in a customer's words, proved from the mapper's claims. They'd show a mistake
// in core/promises.stet, which the mapper's own proofs can't.

import ./core/bus { Bus, Module, ModuleId, safe_value }
import ./core/forces { force_at }
import ./core/image { Image }
import ./core/layout { Assignment, Layout, is_reordering, is_sound }
import ./core/mapper { Mapper }
import ./core/plan { Plan }
import ./core/promises {
  drives_outputs, holds_outputs, is_recognized_at, is_supplied, shows_inputs,
}

// A plan keeps its layout sorted, and that changes nothing for the layout as it was written.
pub proof fn order_does_not_matter(
  sorted: Layout,
  written: Layout,
  forces: [Bool?],
  held: [ModuleId],
  bus: Bus,
  image: Image,
) {
  require is_reordering(sorted, written)
  claim if shows_inputs(sorted, forces, bus, image) { shows_inputs(written, forces, bus, image) }
  claim if drives_outputs(sorted, forces, held, image, bus) {
    drives_outputs(written, forces, held, image, bus)
  }
}

// No reading is made up for a module that isn't there, that has other sizes, or that has a twin.
pub proof fn a_doubtful_module_gives_no_readings(
  layout: Layout,
  forces: [Bool?],
  bus: Bus,
  image: Image,
  a: Assignment,
) {
  require is_sound(layout), layout.inputs.has(a), shows_inputs(layout, forces, bus, image)
  require (every module in bus.modules { module.id != a.module or not layout.modules.has(module) })
    or any j in 0..bus.modules.size {
      any i in 0..j {
        bus.modules[i].id == a.module and bus.modules[j].id == a.module
      }
    }

  claim every address in a.address..a.address + a.width { image.value_at(address) is none }
}

// If a module is somewhere on each of two buses, and senses the same there, then its addresses have
// the same valid readings. What else is on the buses, or is missing from them, makes no difference.
pub proof fn other_modules_never_shift_an_input(
  layout: Layout,
  forces: [Bool?],
  a: Assignment,
  module: Module,
  bus: Bus,
  at: Size,
  image: Image,
  other_bus: Bus,
  other_at: Size,
  other_image: Image,
) {
  require is_sound(layout), layout.modules.has(module), layout.inputs.has(a), a.module == module.id
  require is_only_at(bus, module, at), is_only_at(other_bus, module, other_at)
  require every bit in 0..module.input_bits {
    bus.input_at(at, bit) == other_bus.input_at(other_at, bit)
  }

  require shows_inputs(layout, forces, bus, image),
    shows_inputs(layout, forces, other_bus, other_image)
  claim every address in a.address..a.address + a.width {
    image.value_at(address) is not none and image.value_at(address) == other_image.value_at(address)
  }
}

// Unless its module is waiting or its address is forced, an output follows that one address.
// Nothing else in the image, no other force and nothing else on the bus changes it.
pub proof fn an_output_has_one_driver(
  layout: Layout,
  forces: [Bool?],
  held: [ModuleId],
  a: Assignment,
  bit: Size,
  module: Module,
  bus: Bus,
  at: Size,
  image: Image,
  other_bus: Bus,
  other_at: Size,
  other_image: Image,
  other_forces: [Bool?],
) {
  address = a.address + bit - a.bit

  require layout.modules.has(module),
    layout.outputs.has(a),
    a.module == module.id,
    a.bit <= bit < a.bit + a.width
  require is_only_at(bus, module, at), is_only_at(other_bus, module, other_at)
  require drives_outputs(layout, forces, held, image, bus),
    drives_outputs(layout, other_forces, held, other_image, other_bus)
  require not held.has(module.id),
    force_at(forces, address) is none,
    force_at(other_forces, address) is none

  claim (bus.output_at(at, bit) == other_bus.output_at(other_at, bit))
    == (image.value_at(address) == other_image.value_at(address))
}

// A module that the layout doesn't list never has an output turned on.
pub proof fn a_stranger_is_never_driven(
  layout: Layout,
  forces: [Bool?],
  held: [ModuleId],
  bus: Bus,
  image: Image,
  at: Size,
) {
  require drives_outputs(layout, forces, held, image, bus),
    at < bus.modules.size,
    not layout.modules.has(bus.modules[at])
  claim every bit in 0..bus.modules[at].output_bits { not bus.output_at(at, bit) }
}

// Both halves of a cycle move their bits by the same layout, even if another is staged between them
// and the cabinet is rewired.
pub fn a_cycle_uses_one_layout(
  edit mapper: Mapper,
  edit image: Image,
  bus: Bus,
  take replacement: Plan,
  edit rewired_bus: Bus,
) -> ProofOnly<Bool> {
  require image.shape == mapper.shape()
  claim result
  claim never panics

  spec layout = mapper.next_layout()
  spec forces = mapper.forced_values()
  mapper.begin_cycle(bus, edit image)
  spec has_read = mapper.is_fooled_by(bus) or shows_inputs(layout, forces, bus, image)
  mapper.stage(replacement) catch _ {}
  mapper.end_cycle(image, edit rewired_bus)
  proof_only(
    has_read
      and (mapper.is_fooled_by(rewired_bus)
        or drives_outputs(layout, forces, mapper.held(), image, rewired_bus))
  )
}

// A module has ended a cycle with no acknowledgment, and if it's guarded, in its safe states.
spec fn is_left_safe(mapper: Mapper, before: Bus, after: Bus, id: ModuleId) -> Bool {
  (not mapper.layout().guarded.has(id) or holds_outputs(mapper.layout(), [id], before, after))
    and not mapper.has_acknowledgment(id)
}

// Runs a cycle, and says whether that leaves a module safe.
inline fn stays_safe(
  edit mapper: Mapper,
  edit image: Image,
  edit bus: Bus,
  id: ModuleId,
) -> ProofOnly<Bool> {
  require image.shape == mapper.shape()

  spec before = bus
  mapper.begin_cycle(bus, edit image)
  spec was_fooled = mapper.is_fooled_by(bus)
  mapper.end_cycle(image, edit bus)
  proof_only(was_fooled or mapper.is_fooled_by(bus) or is_left_safe(mapper, before, bus, id))
}

// No cycle starts a guarded module by itself, whatever the layout and the bus have become. So each
// of the interruptions below lasts until the next acknowledgment.
pub fn only_an_acknowledgment_starts_a_module(
  edit mapper: Mapper,
  edit image: Image,
  edit bus: Bus,
  id: ModuleId,
) -> ProofOnly<Bool> {
  require image.shape == mapper.shape()
  claim result or (old mapper).has_acknowledgment(id)

  stays_safe(edit mapper, edit image, edit bus, id)
}

// In each of these, reset is pressed after the interruption, but before the mapper has shown the
// module waiting because of it.

pub fn a_module_that_is_pulled_and_put_back_waits(
  edit mapper: Mapper,
  edit image: Image,
  edit bus: Bus,
  from: Size,
  to: Size,
) -> ProofOnly<Bool> {
  require image.shape == mapper.shape(), from < bus.modules.size, to < bus.modules.size
  claim result

  mapper.begin_cycle(bus, edit image)
  mapper.end_cycle(image, edit bus)
  module = bus.unplug(from)
  bus.plug(to, module)
  mapper.acknowledge_all()
  stays_safe(edit mapper, edit image, edit bus, module.id)
}

pub fn a_module_that_trips_waits(
  edit mapper: Mapper,
  edit image: Image,
  edit bus: Bus,
  id: ModuleId,
  hang_ms: u64,
) -> ProofOnly<Bool> {
  require image.shape == mapper.shape(), mapper.is_in_cycle
  require mapper.layout().time_limit_ms is some(limit) and hang_ms >= limit
  claim result

  mapper.end_cycle(image, edit bus)
  spec was_fooled = mapper.is_fooled_by(bus)
  bus.pass_time(hang_ms)
  mapper.acknowledge_all()
  is_safe = stays_safe(edit mapper, edit image, edit bus, id)
  proof_only(was_fooled or is_safe)
}

pub fn a_module_that_goes_unrecognized_waits(
  edit mapper: Mapper,
  edit image: Image,
  bus: Bus,
  edit later_bus: Bus,
  id: ModuleId,
) -> ProofOnly<Bool> {
  require image.shape == mapper.shape()
  claim result

  mapper.begin_cycle(bus, edit image)
  spec was_fooled = mapper.is_fooled_by(bus)
  spec was_recognized = any at in 0..bus.modules.size {
    is_recognized_at(mapper.layout(), bus.modules, id, at)
  }

  mapper.acknowledge_all()
  is_safe = stays_safe(edit mapper, edit image, edit later_bus, id)
  proof_only(was_fooled or was_recognized or is_safe)
}

// However alike two buses are, and whichever transfer is the last on one and the first on the
// other.
pub fn an_acknowledgment_never_reaches_a_bus_with_another_number(
  edit mapper: Mapper,
  edit image: Image,
  edit bus: Bus,
  edit other_bus: Bus,
  id: ModuleId,
  leaves_at_end: Bool,
  arrives_at_end: Bool,
) -> ProofOnly<Bool> {
  require image.shape == mapper.shape(), bus.number() != other_bus.number()
  claim result

  if leaves_at_end and mapper.is_in_cycle {
    mapper.end_cycle(image, edit bus)
  } else {
    mapper.begin_cycle(bus, edit image)
  }

  mapper.acknowledge_all()
  if not (arrives_at_end and mapper.is_in_cycle) {
    return stays_safe(edit mapper, edit image, edit other_bus, id)
  }

  spec before = other_bus
  mapper.end_cycle(image, edit other_bus)
  proof_only(mapper.is_fooled_by(other_bus) or is_left_safe(mapper, before, other_bus, id))
}

// Even if it has the last one's number. That needs a cycle to have ended on the last one.
pub fn every_module_of_a_new_bus_waits(
  edit mapper: Mapper,
  edit image: Image,
  edit bus: Bus,
  modules: [Module],
  id: ModuleId,
) -> ProofOnly<Bool> {
  require image.shape == mapper.shape(), mapper.is_in_cycle
  claim result

  mapper.end_cycle(image, edit bus)
  bus = Bus.new(modules)
  mapper.acknowledge_all()
  stays_safe(edit mapper, edit image, edit bus, id)
}

pub fn every_module_waits_for_a_new_mapper(
  take plan: Plan,
  edit image: Image,
  edit bus: Bus,
  id: ModuleId,
) -> ProofOnly<Bool> {
  require image.shape == plan.layout.shape
  claim result

  var mapper = Mapper.new(plan)
  mapper.acknowledge_all()
  stays_safe(edit mapper, edit image, edit bus, id)
}

// Waiting forever would keep all of those promises, so this says that a reset works.
pub fn an_acknowledged_module_runs(
  edit mapper: Mapper,
  edit image: Image,
  edit bus: Bus,
  id: ModuleId,
) -> ProofOnly<Bool> {
  require image.shape == mapper.shape(), mapper.is_in_cycle, not mapper.has_staged
  claim result

  mapper.end_cycle(image, edit bus)
  spec was_fooled = mapper.is_fooled_by(bus)
  if mapper.status(id) != :waiting { return proof_only(true) }
  prove was_fooled
    or any at in 0..bus.modules.size { is_recognized_at(mapper.layout(), bus.modules, id, at) }
  mapper.acknowledge(id)
  prove mapper.has_acknowledgment(id)
  mapper.begin_cycle(bus, edit image)
  spec was_ever_fooled = was_fooled or mapper.is_fooled_by(bus)
  prove was_ever_fooled or (mapper.has_acknowledgment(id) and not mapper.held().has(id))
  mapper.end_cycle(image, edit bus)
  proof_only(was_ever_fooled or mapper.is_fooled_by(bus) or not mapper.held().has(id))
}

// If the program hangs, the outputs go to the safe states of the last cycle that ended, just when
// its limit is reached. It makes no difference that another layout's cycle has begun since, or that
// a new module has shifted the others.
pub fn a_hang_leaves_outputs_safe(
  edit mapper: Mapper,
  edit image: Image,
  edit bus: Bus,
  take replacement: Plan,
  newcomer: Module,
  first_ms: u64,
  second_ms: u64,
) -> ProofOnly<Bool> {
  require image.shape == mapper.shape(), mapper.is_in_cycle
  claim result

  spec layout = mapper.layout()
  mapper.end_cycle(image, edit bus)
  spec was_fooled = mapper.is_fooled_by(bus)
  spec sent = bus

  bus.pass_time(first_ms)
  mapper.stage(replacement) catch _ {}
  mapper.begin_cycle(bus, edit image)
  bus.plug(0, newcomer)
  bus.pass_time(second_ms)

  spec is_late = layout.time_limit_ms is some(limit) and first_ms + second_ms >= limit
  proof_only(
    was_fooled or every a in layout.outputs {
      every at in 0..sent.modules.size {
        if is_recognized_at(layout, sent.modules, a.module, at) {
          every bit in a.bit..a.bit + a.width {
            bus.output_at(at + 1, bit)
              == if is_late {
                safe_value(a.safe_state, sent.output_at(at, bit))
              } else {
                sent.output_at(at, bit)
              }
          }
        }
      }
    }
  )
}

// The program's logic runs after a beginning, so that's where it has to hear of a trip. In both of
// these, the module at a position is recognized by the cycle that starts its timer.

// If the program hangs between cycles, the next beginning says so, and the one after that doesn't.
pub fn a_hang_between_cycles_is_reported_once(
  edit mapper: Mapper,
  edit image: Image,
  edit bus: Bus,
  take replacement: Plan,
  at: Size,
  hang_ms: u64,
) -> ProofOnly<Bool> {
  require image.shape == mapper.shape(), mapper.is_in_cycle, at < bus.modules.size
  require mapper.layout().time_limit_ms is some(limit) and hang_ms >= limit
  claim result

  id = bus.modules[at].id
  mapper.end_cycle(image, edit bus)
  spec had_timer = recognizes(mapper, bus, id, at)
  bus.pass_time(hang_ms)

  mapper.stage(replacement) catch _ {}
  mapper.begin_cycle(bus, edit image)
  spec has_stayed = had_timer and recognizes(mapper, bus, id, at)
  first_status = mapper.status(id)

  mapper.end_cycle(image, edit bus)
  spec has_stayed_to_end = has_stayed and recognizes(mapper, bus, id, at)
  mapper.begin_cycle(bus, edit image)
  proof_only(
    (not has_stayed or first_status == :timed_out)
      and (not has_stayed_to_end or mapper.is_fooled_by(bus) or mapper.status(id) != :timed_out)
  )
}

// If it overruns in mid-cycle, the next beginning says so too, and no reset is accepted. It makes
// no difference that the layout has been replaced, or that a new module has shifted the others.
pub fn an_overrun_is_reported(
  edit mapper: Mapper,
  edit image: Image,
  edit bus: Bus,
  take replacement: Plan,
  newcomer: Module,
  at: Size,
  first_ms: u64,
  second_ms: u64,
) -> ProofOnly<Bool> {
  require image.shape == mapper.shape(), mapper.is_in_cycle, at < bus.modules.size
  require mapper.layout().time_limit_ms is some(limit)
    and first_ms < limit
    and second_ms >= limit - first_ms
  claim result

  id = bus.modules[at].id
  mapper.end_cycle(image, edit bus)
  spec had_timer = recognizes(mapper, bus, id, at)
  bus.pass_time(first_ms)

  mapper.begin_cycle(bus, edit image)
  spec has_stayed = had_timer and recognizes(mapper, bus, id, at)
  bus.pass_time(second_ms)
  mapper.end_cycle(image, edit bus)
  spec has_stayed_to_end = has_stayed and recognizes(mapper, bus, id, at)

  mapper.stage(replacement) catch _ {}
  bus.plug(0, newcomer)
  mapper.begin_cycle(bus, edit image)
  spec is_owed = has_stayed_to_end and recognizes(mapper, bus, id, at + 1)
  prove not is_owed or mapper.status(id) == :timed_out
  accepted = mapper.acknowledge(id)
  proof_only(not is_owed or (mapper.status(id) == :timed_out and accepted == 0))
}

// The transfer that a mapper has just made on this bus recognized the module at a position.
spec fn recognizes(mapper: Mapper, bus: Bus, id: ModuleId, position: Int) -> Bool {
  not mapper.is_fooled_by(bus) and is_recognized_at(mapper.layout(), bus.modules, id, position)
}

// Whatever else is forced, an input reads the same.
pub proof fn a_force_changes_no_other_input(
  layout: Layout,
  bus: Bus,
  address: Size,
  forces: [Bool?],
  image: Image,
  other_forces: [Bool?],
  other_image: Image,
) {
  require address < layout.shape.first_output()
  require force_at(forces, address) == force_at(other_forces, address)
  require shows_inputs(layout, forces, bus, image),
    shows_inputs(layout, other_forces, bus, other_image)
  claim image.value_at(address) == other_image.value_at(address)
}

// No force leaves a mark on what the program wrote, and none ends but by its own release. That
// holds through a cycle with another layout, on any buses, and whatever is done to other addresses.
pub fn a_force_lasts_and_leaves_the_program_alone(
  edit mapper: Mapper,
  edit image: Image,
  bus: Bus,
  take replacement: Plan,
  edit rewired_bus: Bus,
  address: Size,
  other: Size,
  is_on: Bool,
) -> Bool? {
  require image.shape == mapper.shape(), address != other
  require address < image.shape.bit_count(), other < image.shape.bit_count()
  claim result == is_on and mapper.forced_count() > 0
  claim image.has_outputs_of(old image)

  mapper.force(address, is_on)
  mapper.force(other, not is_on)
  mapper.stage(replacement) catch _ {}
  mapper.begin_cycle(bus, edit image)
  mapper.acknowledge_all()
  mapper.end_cycle(image, edit rewired_bus)
  mapper.release(other)
  mapper.forced_value(address)
}

// A forced input reads as its value in the next cycle, but never hides that no module supplies it.
pub fn a_forced_input_shows_unless_it_is_invalid(
  edit mapper: Mapper,
  edit image: Image,
  bus: Bus,
  address: Size,
  is_on: Bool,
) -> Bool? {
  require image.shape == mapper.shape(), address < image.shape.first_output()
  claim mapper.is_fooled_by(bus)
    or result == if is_supplied(mapper.layout(), bus.modules, address) { is_on } else { none }

  mapper.force(address, is_on)
  mapper.begin_cycle(bus, edit image)
  image.get(address)
}

// A force that's made in mid-cycle reaches every bit that its address drives at that cycle's end,
// whatever the program wrote. But it never moves a waiting module out of its safe states.
pub fn a_forced_output_is_sent_unless_its_module_waits(
  edit mapper: Mapper,
  image: Image,
  edit bus: Bus,
  address: Size,
  is_on: Bool,
) {
  require image.shape == mapper.shape(), mapper.is_in_cycle, address < image.shape.bit_count()
  claim mapper.is_fooled_by(bus) or every a in mapper.layout().outputs {
    every at in 0..bus.modules.size {
      if a.address <= address < a.address + a.width
          and is_recognized_at(mapper.layout(), bus.modules, a.module, at) {
        bus.output_at(at, a.bit + address - a.address)
          == if mapper.held().has(a.module) {
            safe_value(a.safe_state, (old bus).output_at(at, a.bit + address - a.address))
          } else {
            is_on
          }
      }
    }
  }

  mapper.force(address, is_on)
  mapper.end_cycle(image, edit bus)
}

spec fn is_only_at(bus: Bus, module: Module, position: Size) -> Bool {
  bus.modules.get(position) == module
    and every at, other in bus.modules { at == position or other.id != module.id }
}
