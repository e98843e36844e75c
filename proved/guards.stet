// A guarded module runs only once it's acknowledged, and each interruption makes it wait again.

part of proved

// A module has ended a cycle with no acknowledgment, and if it's guarded, in its safe states.
spec fn is_left_safe(mapper: Mapper, before: Bus, after: Bus, id: ModuleId) -> Bool {
  (not mapper.layout().guarded.has(id) or holds_outputs(mapper.layout(), [id], before, after))
    and not mapper.has_acknowledgment(id)
}

// Runs a cycle, and says whether that leaves a module safe.
inline fn stays_safe(
  edit mapper: Mapper,
  edit image: Image,
  edit bus: Bus,
  id: ModuleId,
) -> ProofOnly<Bool> {
  require image.shape == mapper.shape()

  spec before = bus
  mapper.begin_cycle(bus, edit image)
  spec was_fooled = mapper.is_fooled_by(bus)
  mapper.end_cycle(image, edit bus)
  proof_only(was_fooled or mapper.is_fooled_by(bus) or is_left_safe(mapper, before, bus, id))
}

// Starting.

// No cycle starts a guarded module by itself, whatever the layout and the bus have become. So each
// of the interruptions below lasts until the next acknowledgment.
pub fn only_an_acknowledgment_starts_a_module(
  edit mapper: Mapper,
  edit image: Image,
  edit bus: Bus,
  id: ModuleId,
) -> ProofOnly<Bool> {
  require image.shape == mapper.shape()
  claim result or (old mapper).has_acknowledgment(id)

  stays_safe(edit mapper, edit image, edit bus, id)
}

// Waiting forever would keep every other promise here, so this says that a reset works.
pub fn an_acknowledged_module_runs(
  edit mapper: Mapper,
  edit image: Image,
  edit bus: Bus,
  id: ModuleId,
) -> ProofOnly<Bool> {
  require image.shape == mapper.shape(), mapper.is_in_cycle, not mapper.has_staged
  claim result

  mapper.end_cycle(image, edit bus)
  spec was_fooled = mapper.is_fooled_by(bus)
  if mapper.status(id) != :waiting { return proof_only(true) }
  prove was_fooled
    or any at in 0..bus.modules.size { is_recognized_at(mapper.layout(), bus.modules, id, at) }
  mapper.acknowledge(id)
  prove mapper.has_acknowledgment(id)
  mapper.begin_cycle(bus, edit image)
  spec was_ever_fooled = was_fooled or mapper.is_fooled_by(bus)
  prove was_ever_fooled or (mapper.has_acknowledgment(id) and not mapper.held().has(id))
  mapper.end_cycle(image, edit bus)
  proof_only(was_ever_fooled or mapper.is_fooled_by(bus) or not mapper.held().has(id))
}

// Interruptions. From here to the end of the file, reset is pressed after the interruption, but
// before the mapper has shown the module waiting because of it.

pub fn a_module_that_is_pulled_and_put_back_waits(
  edit mapper: Mapper,
  edit image: Image,
  edit bus: Bus,
  from: Size,
  to: Size,
) -> ProofOnly<Bool> {
  require image.shape == mapper.shape(), from < bus.modules.size, to < bus.modules.size
  claim result

  mapper.begin_cycle(bus, edit image)
  mapper.end_cycle(image, edit bus)
  module = bus.unplug(from)
  bus.plug(to, module)
  mapper.acknowledge_all()
  stays_safe(edit mapper, edit image, edit bus, module.id)
}

pub fn a_module_that_trips_waits(
  edit mapper: Mapper,
  edit image: Image,
  edit bus: Bus,
  id: ModuleId,
  hang_ms: u64,
) -> ProofOnly<Bool> {
  require image.shape == mapper.shape(), mapper.is_in_cycle
  require mapper.layout().time_limit_ms is some(limit) and hang_ms >= limit
  claim result

  mapper.end_cycle(image, edit bus)
  spec was_fooled = mapper.is_fooled_by(bus)
  bus.pass_time(hang_ms)
  mapper.acknowledge_all()
  prove was_fooled
    or not mapper.has_acknowledgment(id)
    or any at in 0..bus.modules.size { is_recognized_at(mapper.layout(), bus.modules, id, at) }
  is_safe = stays_safe(edit mapper, edit image, edit bus, id)
  proof_only(was_fooled or is_safe)
}

pub fn a_module_that_goes_unrecognized_waits(
  edit mapper: Mapper,
  edit image: Image,
  bus: Bus,
  edit later_bus: Bus,
  id: ModuleId,
) -> ProofOnly<Bool> {
  require image.shape == mapper.shape()
  claim result

  mapper.begin_cycle(bus, edit image)
  spec was_fooled = mapper.is_fooled_by(bus)
  spec was_recognized = any at in 0..bus.modules.size {
    is_recognized_at(mapper.layout(), bus.modules, id, at)
  }

  prove was_fooled or was_recognized or not (mapper.has_acknowledgment(id) or mapper.accepts(id))
  mapper.acknowledge_all()
  prove was_fooled or was_recognized or not mapper.has_acknowledgment(id)
  is_safe = stays_safe(edit mapper, edit image, edit later_bus, id)
  proof_only(was_fooled or was_recognized or is_safe)
}

// However alike two buses are, and whichever transfer is the last on one and the first on the
// other.
pub fn an_acknowledgment_never_reaches_a_bus_with_another_number(
  edit mapper: Mapper,
  edit image: Image,
  edit bus: Bus,
  edit other_bus: Bus,
  id: ModuleId,
  leaves_at_end: Bool,
  arrives_at_end: Bool,
) -> ProofOnly<Bool> {
  require image.shape == mapper.shape(), bus.number() != other_bus.number()
  claim result

  if leaves_at_end and mapper.is_in_cycle {
    mapper.end_cycle(image, edit bus)
  } else {
    mapper.begin_cycle(bus, edit image)
  }

  mapper.acknowledge_all()
  if not (arrives_at_end and mapper.is_in_cycle) {
    return stays_safe(edit mapper, edit image, edit other_bus, id)
  }

  spec before = other_bus
  mapper.end_cycle(image, edit other_bus)
  proof_only(mapper.is_fooled_by(other_bus) or is_left_safe(mapper, before, other_bus, id))
}

// Even if it has the last one's number. That needs a cycle to have ended on the last one.
pub fn every_module_of_a_new_bus_waits(
  edit mapper: Mapper,
  edit image: Image,
  edit bus: Bus,
  modules: [Module],
  id: ModuleId,
) -> ProofOnly<Bool> {
  require image.shape == mapper.shape(), mapper.is_in_cycle
  claim result

  mapper.end_cycle(image, edit bus)
  bus = Bus.new(modules)
  mapper.acknowledge_all()
  stays_safe(edit mapper, edit image, edit bus, id)
}

pub fn every_module_waits_for_a_new_mapper(
  take plan: Plan,
  edit image: Image,
  edit bus: Bus,
  id: ModuleId,
) -> ProofOnly<Bool> {
  require image.shape == plan.layout.shape
  claim result

  var mapper = Mapper.new(plan)
  mapper.acknowledge_all()
  stays_safe(edit mapper, edit image, edit bus, id)
}
