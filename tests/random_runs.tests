// Compares the package with the model in model.tests, as a cabinet is rewired at random.

import imagemap { Bus, Image, Mapper, Module, Plan }
import random { Rng }
import ./model { Device, Model, bit_count, first_output, is_allowed, shape }
import ./random_layouts { any_layout, any_valid_layout, any_width, catalog, misfits, pick }

// The package and the model, side by side. `protection` is the chance that a layout asks for any.
type World { model: Model, mapper: Mapper, bus: Bus, image: Image, protection: F64 }

fn World.new(edit rng: Rng, protection: F64, bus_number: u32 = 0) -> World {
  layout = any_valid_layout(edit rng, protection)
  var world = World {
    model: Model.new(layout),
    mapper: Mapper.new(Plan.compile(layout)),
    bus: Bus.new([], bus_number),
    image: Image.new(shape),
    protection,
  }

  for module in catalog { world.plug_anywhere(edit rng, module) }
  world
}

fn World.compare(self) {
  for address, expected in @model.image {
    expect @image.get(address) == expected
    expect (((@image.words[address / 64] >> (address % 64)) & 1) == 1) == (expected == true)
  }

  for position, device in @model.devices {
    for bit, is_on in device.outputs { expect (@bus.outputs(position, bit, 1) == 1) == is_on }
  }

  for module in catalog + misfits {
    expect @mapper.status(module.id) == @model.statuses.get(module.id)
  }

  expect @mapper.forced_count() == @model.forces.size
  for address in 0..bit_count {
    expect @mapper.forced_value(address) == @model.forces.get(address)
  }
}

// Steps that do one thing, to both the package and the model.

fn World.plug(edit self, position: Size, module: Module) {
  @model.devices.insert(position, Device.new(module))
  @bus.plug(position, module)
}

fn World.unplug(edit self, position: Size) -> Module {
  @model.devices.remove(position)
  @bus.unplug(position)
}

fn World.plug_anywhere(edit self, edit rng: Rng, module: Module) {
  @plug(rng.below(@model.devices.size + 1), module)
}

fn World.pull_or_move_any(edit self, edit rng: Rng) {
  if @model.devices.is_empty() { return }
  module = @unplug(rng.below(@model.devices.size))
  if rng.chance(0.5) { @plug_anywhere(edit rng, module) }
}

fn World.reseat_any(edit self, edit rng: Rng) {
  if @model.devices.is_empty() { return }
  position = rng.below(@model.devices.size)
  module = @unplug(position)
  @plug(position, module)
}

fn World.stage_any(edit self, edit rng: Rng) {
  layout = any_layout(edit rng, @protection)
  var plan = Plan.compile(layout) catch _ {
    expect not is_allowed(layout)
    return
  }

  expect is_allowed(layout)
  if rng.chance(0.5) { plan.link(@bus) }
  @mapper.stage(plan)
  @model.next = layout
}

fn World.pass_any_time(edit self, edit rng: Rng) {
  milliseconds: u64 = pick(edit rng, [0, 1, 1, 4, 4, 5, u64.max_value()])
  @bus.pass_time(milliseconds)
  @model.pass_time(milliseconds)
}

fn World.acknowledge_any(edit self, edit rng: Rng) {
  id = pick(edit rng, catalog + misfits).id
  expect @mapper.acknowledge(id) == @model.acknowledge(id)
}

fn World.acknowledge_all(edit self) {
  var count = 0
  for module in catalog { count += @model.acknowledge(module.id) }
  expect @mapper.acknowledge_all() == count
}

fn World.stir_signals(edit self, edit rng: Rng) {
  for position in 0..@model.devices.size {
    for bit in 0..@model.devices[position].inputs.size {
      is_on = rng.chance(0.5)
      @model.devices[position].inputs[bit] = is_on
      @bus.set_inputs(position, bit, 1, if is_on { 1 } else { 0 })
    }
  }

  for address in first_output..bit_count {
    is_on = rng.chance(0.5)
    @model.image[address] = is_on
    @image.set(address, is_on)
  }
}

fn World.begin_cycle(edit self) {
  @mapper.begin_cycle(@bus, edit @image)
  @model.begin_cycle()
}

fn World.end_cycle(edit self) {
  @mapper.end_cycle(@image, edit @bus)
  @model.end_cycle()
}

// Choices of what happens next.

fn World.maybe_rewire_or_stage(edit self, edit rng: Rng) {
  match rng.below(8) {
    0 => @plug_anywhere(edit rng, pick(edit rng, catalog + misfits))
    1 | 2 => @pull_or_move_any(edit rng)
    3 | 4 => @stage_any(edit rng)
    else => {}
  }
}

// An event is anything that can happen between two transfers, other than to a force.
fn World.maybe_any_event(edit self, edit rng: Rng) {
  match rng.below(10) {
    0 | 1 => @maybe_rewire_or_stage(edit rng)
    2 | 3 => @pass_any_time(edit rng)
    4 | 5 => @acknowledge_any(edit rng)
    6 => @acknowledge_all()
    7 => @reseat_any(edit rng)
    else => {}
  }
}

// Sometimes it forces much of the image, and sometimes it releases the last force by itself.
fn World.maybe_force_or_release(edit self, edit rng: Rng) {
  match rng.below(8) {
    0 | 1 | 2 => for _ in 0..any_width(edit rng, 200) {
      (address, is_on) = (rng.below(bit_count), rng.chance(0.5))
      @mapper.force(address, is_on)
      @model.forces[address] = is_on
    }
    3 | 4 => for _ in 0..any_width(edit rng, 20) {
      forced = @model.forces.keys()
      address = pick(edit rng, forced + [rng.below(bit_count)])
      @mapper.release(address)
      _ = @model.forces.swap_remove(address)
    }
    5 => {
      @mapper.release_all()
      @model.forces = Map()
    }
    else => {}
  }
}

// Now and then, it abandons a cycle.
fn World.run_any_transfer(edit self, edit rng: Rng) {
  @stir_signals(edit rng)
  if @mapper.is_in_cycle and rng.chance(0.8) { @end_cycle() } else { @begin_cycle() }
  @compare()
}

// The runs.

test "every bit agrees with a plain model, as modules and layouts come and go" (seed: Int) {
  var rng = random.new(seed)
  var world = World.new(edit rng, protection: 0.0)
  for _ in 0..20 {
    world.maybe_rewire_or_stage(edit rng)
    world.stir_signals(edit rng)
    world.begin_cycle()
    world.compare()

    world.maybe_rewire_or_stage(edit rng)
    world.stir_signals(edit rng)
    world.end_cycle()
    world.compare()
  }
}

test "every bit agrees with it through trips, interruptions and acknowledgments too" (seed: Int) {
  var rng = random.new(seed)
  var world = World.new(edit rng, protection: 0.8), is_bus_new = false
  for _ in 0..60 {
    for _ in 0..rng.below(4) { world.maybe_any_event(edit rng) }

    // Two new buses with one number can be the same value. So a cycle ends on each one.
    if not is_bus_new and rng.chance(0.05) {
      world.bus = Bus.new(world.bus.modules)
      world.model.devices = world.bus.modules.map(module => Device.new(module))
      is_bus_new = true
    }

    world.compare()
    world.run_any_transfer(edit rng)
    if not world.mapper.is_in_cycle { is_bus_new = false }
  }
}

test "every bit agrees with it while addresses are forced and released too" (seed: Int) {
  var rng = random.new(seed)
  var world = World.new(edit rng, protection: 0.5)
  for _ in 0..40 {
    for _ in 0..rng.below(4) {
      world.maybe_force_or_release(edit rng)
      world.maybe_any_event(edit rng)
    }

    world.compare()
    world.run_any_transfer(edit rng)
  }
}

// Both worlds get the same calls, so their buses differ in nothing but their numbers.
test "every bit agrees with it as two mappers trade buses that are exactly alike" (
  seed: Int,
  number: u32,
) {
  var rng = random.new(seed)
  other_number = number ^ (u32(1) << rng.below(32))
  var worlds = [number, other_number].map(bus_number => {
    var same_rng = random.new(seed)
    World.new(edit same_rng, protection: 1.0, bus_number)
  })

  for _ in 0..20 {
    is_trading = rng.chance(0.3)
    if is_trading {
      worlds.edit_two(0, 1, (a, b) => swap(edit a.bus, edit b.bus))
    }

    step_seed = rng.below(1 << 60)
    for edit world in worlds {
      if is_trading { world.model.change_buses() }
      var same_rng = random.new(step_seed)
      world.run_any_transfer(edit same_rng)
      for _ in 0..4 { world.maybe_any_event(edit same_rng) }
    }
  }
}
