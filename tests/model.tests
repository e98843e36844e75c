// Compares the package with a model that looks up one bit at a time, as a cabinet is rewired at
// random. The model keeps its own copy of every bit, and knows nothing of words or frames.

import imagemap { Assignment, Bus, Image, Layout, Mapper, Module, Plan, SafeState, Shape, Status }
import random { Rng }

const shape = Shape { input_words: 5, output_words: 4 }
const first_output = 320
const bit_count = 576

// How far a device has come since it was last interrupted.
type Progress = interrupted | shown_waiting | accepted | acknowledged

data Device {
  module: Module,
  inputs: List<Bool>,
  outputs: List<Bool>,
  safe_states: List<SafeState> = [],
  limit_ms: u64? = none,
  elapsed_ms: i128 = 0,
  is_tripped: Bool = false,
  // A beginning has reported the trip that it's in.
  is_reported: Bool = false,
  // The last transfer was an end, and found a trip that no beginning had reported.
  is_owed_report: Bool = false,
  progress: Progress = :interrupted,
}

fn Device.new(module: Module) -> Device {
  Device {
    module,
    inputs: List.filled(module.input_bits, false),
    outputs: List.filled(module.output_bits, false),
  }
}

fn Device.take_safe_states(edit self) {
  for bit in 0..@outputs.size {
    if @safe_states[bit] != :keep { @outputs[bit] = @safe_states[bit] == :on }
  }
}

type Model {
  running: Layout,
  next: Layout,
  devices: List<Device>,
  image: List<Bool?>,
  // What the last transfer found.
  statuses: Map<u32, Status>,
  forces: Map<Int, Bool> = Map(),
}

fn Model.find(self, listed: Module) -> Status {
  match @devices.filter(device => device.module.id == listed.id) {
    [] => :missing
    [only] if only.module != listed => :mismatched
    [only] if only.is_tripped or only.is_owed_report => :timed_out
    [only] => if @waits(only) { :waiting } else { :present }
    else => :duplicated
  }
}

fn Model.recognizes(self, module: Module) -> Bool {
  @running.modules.has(module) and @devices.count(other => other.module.id == module.id) == 1
}

fn Model.waits(self, device: Device) -> Bool {
  @running.guarded.has(device.module.id) and device.progress != :acknowledged
}

fn Model.look_at_devices(edit self) {
  @statuses = Map.of(@running.modules, module => (module.id, @find(module)))
  for at in 0..@devices.size {
    module = @devices[at].module
    if not @recognizes(module) {
      @devices[at].progress = :interrupted
    } else if @statuses[module.id] == :waiting and @devices[at].progress == :interrupted {
      @devices[at].progress = :shown_waiting
    }
  }
}

fn Model.begin_cycle(edit self) {
  @running = @next
  for edit device in @devices {
    if device.progress == :accepted { device.progress = :acknowledged }
  }

  @look_at_devices()
  for edit device in @devices {
    // A mapper has no room to remember a module that its layout doesn't list.
    status = @statuses.get(device.module.id)
    device.is_reported =
      device.is_tripped and (status == :timed_out or (device.is_reported and status is not none))
    device.is_owed_report = false
  }

  for address in 0..first_output { @image[address] = none }
  for a in @running.inputs {
    for device in @devices {
      if device.module.id != a.module or not @recognizes(device.module) { continue }
      for i in 0..a.width {
        @image[a.address + i] = @forces.get(a.address + i) else device.inputs[a.bit + i]
      }
    }
  }
}

fn Model.end_cycle(edit self) {
  @look_at_devices()
  for at in 0..@devices.size {
    module = @devices[at].module
    var outputs = List.filled(module.output_bits, false)
    var safe_states = List.filled(module.output_bits, SafeState.off)
    for a in @running.outputs {
      if module.id != a.module or not @recognizes(module) { continue }
      for i in 0..a.width {
        outputs[a.bit + i] = @forces.get(a.address + i) else (@image[a.address + i] == true)
        safe_states[a.bit + i] = a.safe_state
      }
    }

    limit_ms = if @recognizes(module) { @running.time_limit_ms } else { none }
    var device = Device { ..@devices[at], safe_states, limit_ms, elapsed_ms: 0 }
    device.is_owed_report = @recognizes(module) and device.is_tripped and not device.is_reported
    device.is_tripped = false
    device.is_reported = false
    if @waits(device) { device.take_safe_states() } else { device.outputs = outputs }
    @devices[at] = device
  }
}

// The next transfer is on a bus with another number, whose devices are just like these.
fn Model.change_buses(edit self) {
  for edit device in @devices {
    device.progress = :interrupted
    device.is_reported = false
    device.is_owed_report = false
  }
}

fn Model.pass_time(edit self, milliseconds: u64) {
  for edit device in @devices {
    device.elapsed_ms += milliseconds
    if device.limit_ms is some(limit) and device.elapsed_ms >= limit {
      device.take_safe_states()
      device.is_tripped = true
      device.progress = :interrupted
    }
  }
}

fn Model.acknowledge(edit self, id: u32) -> Int {
  if @statuses.get(id) != :waiting { return 0 }
  for edit device in @devices {
    if device.module.id == id and device.progress == :shown_waiting { device.progress = :accepted }
  }

  1
}

fn is_allowed(layout: Layout) -> Bool {
  if Set.of(layout.modules.map(module => module.id)).size < layout.modules.size { return false }
  if layout.time_limit_ms == 0 or layout.inputs.any(a => a.safe_state != :off) { return false }
  if not Set.of(layout.modules.map(m => m.id)).has_all(Set.of(layout.guarded)) { return false }
  var fed = Set<Int>(), driven = Set<(u32, Int)>()
  for a in layout.inputs {
    module = layout.modules.first_where(m => m.id == a.module) else return false
    for i in 0..a.width {
      if a.bit + i >= module.input_bits or a.address + i >= first_output { return false }
      if not fed.add(a.address + i) { return false }
    }
  }

  for a in layout.outputs {
    module = layout.modules.first_where(m => m.id == a.module) else return false
    for i in 0..a.width {
      if a.bit + i >= module.output_bits { return false }
      if not (first_output <= a.address + i < bit_count) { return false }
      if not driven.add((a.module, a.bit + i)) { return false }
    }
  }

  true
}

const catalog: List<Module> = [
  Module { id: 0, input_bits: 8, output_bits: 8 },
  Module { id: 7, input_bits: 3 },
  Module { id: 3, output_bits: 61 },
  Module { id: 5, input_bits: 64, output_bits: 64 },
  Module { id: 0xffff_ffff, input_bits: 200, output_bits: 260 },
]

// These have the id of another module, or one that no layout lists.
const misfits: List<Module> = [
  Module { id: 0, input_bits: 8, output_bits: 9 },
  Module { id: 4, input_bits: 13, output_bits: 13 },
  Module { id: 0x105, input_bits: 64, output_bits: 64 },
]

fn pick<T: Copy>(edit rng: Rng, items: [T]) -> T { rng.choice(items) else panic("no items") }

// Returns a number from 1 to `most`, and favors both ends.
fn any_width(edit rng: Rng, most: Int) -> Int {
  pick(edit rng, [1, 1 + rng.below(min(most, 8)), 1 + rng.below(most), most])
}

fn any_gap(edit rng: Rng) -> Int {
  if rng.chance(0.7) { 0 } else { rng.below(20) }
}

fn any_valid_layout(edit rng: Rng) -> Layout {
  var layout = Layout { shape, modules: rng.sample(catalog, 3 + rng.below(3)) }
  var address = any_gap(edit rng)
  while address < first_output {
    module = pick(edit rng, layout.modules.filter(m => m.input_bits > 0))
    width = any_width(edit rng, min(module.input_bits, first_output - address))
    bit = rng.below(module.input_bits - width + 1)
    layout.inputs.push(Assignment { address, module: module.id, bit, width })
    address += width + any_gap(edit rng)
  }

  for module in copy layout.modules {
    var bit = any_gap(edit rng)
    while bit < module.output_bits {
      width = any_width(edit rng, min(module.output_bits - bit, bit_count - first_output))
      source = rng.between(first_output, bit_count - width)
      layout.outputs.push(Assignment { address: source, module: module.id, bit, width })
      bit += width + any_gap(edit rng)
    }
  }

  rng.shuffle(edit layout.inputs)
  rng.shuffle(edit layout.outputs)
  layout
}

// Gives a layout safe states, and perhaps a time limit and some guards.
fn protect(edit rng: Rng, edit layout: Layout) {
  for edit a in layout.outputs { a.safe_state = pick(edit rng, SafeState.all) }
  if rng.chance(0.7) {
    layout.time_limit_ms = pick(edit rng, [1, 5, 10, u64.max_value()])
  }

  layout.guarded = rng.sample(layout.modules, rng.below(layout.modules.size + 1)).map(m => m.id)
}

// Makes a small slip, which may or may not spoil the assignments.
fn disturb(edit rng: Rng, edit assignments: List<Assignment>) {
  if assignments.is_empty() { return }
  edit assignment = assignments[rng.below(assignments.size)]
  match rng.below(5) {
    0 => assignment.address += 1
    1 => assignment.bit += 1
    2 => assignment.width += 1
    3 => assignment.safe_state = pick(edit rng, SafeState.all)
    else => assignment.module = pick(edit rng, catalog + misfits).id
  }
}

// `protection` is the chance that a layout asks for any.
type World { model: Model, mapper: Mapper, bus: Bus, image: Image, protection: F64 }

fn World.new(edit rng: Rng, protection: F64, bus_number: u32 = 0) -> World {
  var layout = any_valid_layout(edit rng)
  if rng.chance(protection) { protect(edit rng, edit layout) }
  var world = World {
    model: Model {
      running: layout,
      next: layout,
      devices: [],
      image: List.filled_by(bit_count, address => if address < first_output {
        none
      } else {
        false
      }),
      statuses: Map.of(layout.modules, module => (module.id, Status.missing)),
    },
    mapper: Mapper.new(Plan.compile(layout)),
    bus: Bus.new([], bus_number),
    image: Image.new(shape),
    protection,
  }

  for module in catalog { world.plug(edit rng, module) }
  world
}

fn World.plug(edit self, edit rng: Rng, module: Module) {
  position = rng.below(@model.devices.size + 1)
  @model.devices.insert(position, Device.new(module))
  @bus.plug(position, module)
}

fn World.maybe_change(edit self, edit rng: Rng) {
  match rng.below(8) {
    0 => @plug(edit rng, pick(edit rng, catalog + misfits))
    1 | 2 => if not @model.devices.is_empty() {
      position = rng.below(@model.devices.size)
      @model.devices.remove(position)
      module = @bus.unplug(position)
      if rng.chance(0.5) { @plug(edit rng, module) }
    }
    3 | 4 => {
      var layout = any_valid_layout(edit rng)
      if rng.chance(@protection) { protect(edit rng, edit layout) }
      if rng.chance(0.3) { disturb(edit rng, edit layout.inputs) }
      if rng.chance(0.3) { disturb(edit rng, edit layout.outputs) }
      var plan = Plan.compile(layout) catch _ {
        expect not is_allowed(layout)
        return
      }

      expect is_allowed(layout)
      if rng.chance(0.5) { plan.link(@bus) }
      @mapper.stage(plan)
      @model.next = layout
    }
    else => {}
  }
}

fn World.stir_signals(edit self, edit rng: Rng) {
  for position in 0..@model.devices.size {
    for bit in 0..@model.devices[position].inputs.size {
      is_on = rng.chance(0.5)
      @model.devices[position].inputs[bit] = is_on
      @bus.set_inputs(position, bit, 1, if is_on { 1 } else { 0 })
    }
  }

  for address in first_output..bit_count {
    is_on = rng.chance(0.5)
    @model.image[address] = is_on
    @image.set(address, is_on)
  }
}

fn World.compare(self) {
  for address, expected in @model.image {
    expect @image.get(address) == expected
    expect (((@image.words[address / 64] >> (address % 64)) & 1) == 1) == (expected == true)
  }

  for position, device in @model.devices {
    for bit, is_on in device.outputs { expect (@bus.outputs(position, bit, 1) == 1) == is_on }
  }

  for module in catalog + misfits {
    expect @mapper.status(module.id) == @model.statuses.get(module.id)
  }

  expect @mapper.forced_count() == @model.forces.size
  for address in 0..bit_count {
    expect @mapper.forced_value(address) == @model.forces.get(address)
  }
}

fn World.begin_cycle(edit self) {
  @mapper.begin_cycle(@bus, edit @image)
  @model.begin_cycle()
}

fn World.end_cycle(edit self) {
  @mapper.end_cycle(@image, edit @bus)
  @model.end_cycle()
}

// Now and then, it abandons a cycle.
fn World.run_any_transfer(edit self, edit rng: Rng) {
  @stir_signals(edit rng)
  if @mapper.is_in_cycle and rng.chance(0.8) { @end_cycle() } else { @begin_cycle() }
  @compare()
}

fn World.maybe_interrupt_or_acknowledge(edit self, edit rng: Rng) {
  match rng.below(10) {
    0 | 1 => @maybe_change(edit rng)
    2 | 3 => {
      milliseconds: u64 = pick(edit rng, [0, 1, 1, 4, 4, 5, u64.max_value()])
      @bus.pass_time(milliseconds)
      @model.pass_time(milliseconds)
    }
    4 | 5 => {
      id = pick(edit rng, catalog + misfits).id
      expect @mapper.acknowledge(id) == @model.acknowledge(id)
    }
    6 => {
      var count = 0
      for module in catalog { count += @model.acknowledge(module.id) }
      expect @mapper.acknowledge_all() == count
    }
    7 => if not @model.devices.is_empty() {
      position = rng.below(@model.devices.size)
      module = @bus.unplug(position)
      @bus.plug(position, module)
      @model.devices[position] = Device.new(module)
    }
    else => {}
  }
}

// Sometimes it forces much of the image, and sometimes it releases the last force by itself.
fn World.maybe_force_or_release(edit self, edit rng: Rng) {
  match rng.below(8) {
    0 | 1 | 2 => for _ in 0..any_width(edit rng, 200) {
      (address, is_on) = (rng.below(bit_count), rng.chance(0.5))
      @mapper.force(address, is_on)
      @model.forces[address] = is_on
    }
    3 | 4 => for _ in 0..any_width(edit rng, 20) {
      forced = @model.forces.keys()
      address = pick(edit rng, forced + [rng.below(bit_count)])
      @mapper.release(address)
      _ = @model.forces.swap_remove(address)
    }
    5 => {
      @mapper.release_all()
      @model.forces = Map()
    }
    else => {}
  }
}

test "every bit agrees with a plain model, as modules and layouts come and go" (seed: Int) {
  var rng = random.new(seed)
  var world = World.new(edit rng, protection: 0.0)
  for _ in 0..20 {
    world.maybe_change(edit rng)
    world.stir_signals(edit rng)
    world.begin_cycle()
    world.compare()

    world.maybe_change(edit rng)
    world.stir_signals(edit rng)
    world.end_cycle()
    world.compare()
  }
}

test "every bit agrees with it through trips, interruptions and acknowledgments too" (seed: Int) {
  var rng = random.new(seed)
  var world = World.new(edit rng, protection: 0.8), is_bus_new = false
  for _ in 0..60 {
    for _ in 0..rng.below(4) { world.maybe_interrupt_or_acknowledge(edit rng) }

    // Two new buses with one number can be the same value. So a cycle ends on each one.
    if not is_bus_new and rng.chance(0.05) {
      world.bus = Bus.new(world.bus.modules)
      world.model.devices = world.bus.modules.map(module => Device.new(module))
      is_bus_new = true
    }

    world.compare()
    world.stir_signals(edit rng)
    if world.mapper.is_in_cycle and rng.chance(0.8) {
      world.end_cycle()
      is_bus_new = false
    } else {
      world.begin_cycle()
    }

    world.compare()
  }
}

test "every bit agrees with it while addresses are forced and released too" (seed: Int) {
  var rng = random.new(seed)
  var world = World.new(edit rng, protection: 0.5)
  for _ in 0..40 {
    for _ in 0..rng.below(4) {
      world.maybe_force_or_release(edit rng)
      world.maybe_interrupt_or_acknowledge(edit rng)
    }

    world.compare()
    world.run_any_transfer(edit rng)
  }
}

// Both worlds get the same calls, so their buses differ in nothing but their numbers.
test "every bit agrees with it as two mappers trade buses that are exactly alike" (
  seed: Int,
  number: u32,
) {
  var rng = random.new(seed)
  other_number = number ^ (u32(1) << rng.below(32))
  var worlds = [number, other_number].map(bus_number => {
    var same_rng = random.new(seed)
    World.new(edit same_rng, protection: 1.0, bus_number)
  })

  for _ in 0..20 {
    is_trading = rng.chance(0.3)
    if is_trading {
      worlds.edit_two(0, 1, (a, b) => swap(edit a.bus, edit b.bus))
    }

    step_seed = rng.below(1 << 60)
    for edit world in worlds {
      if is_trading { world.model.change_buses() }
      var same_rng = random.new(step_seed)
      world.run_any_transfer(edit same_rng)
      for _ in 0..4 { world.maybe_interrupt_or_acknowledge(edit same_rng) }
    }
  }
}
