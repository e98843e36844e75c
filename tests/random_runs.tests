// Compares the package with the model in model.tests, as a cabinet is rewired at random.

import imagemap { Bus, Image, Mapper, Module, Plan, Status }
import random { Rng }
import ./model { Device, Model, bit_count, first_output, is_allowed, shape }
import ./random_layouts { any_valid_layout, any_width, catalog, disturb, misfits, pick, protect }

// `protection` is the chance that a layout asks for any.
type World { model: Model, mapper: Mapper, bus: Bus, image: Image, protection: F64 }

fn World.new(edit rng: Rng, protection: F64, bus_number: u32 = 0) -> World {
  var layout = any_valid_layout(edit rng)
  if rng.chance(protection) { protect(edit rng, edit layout) }
  var world = World {
    model: Model {
      running: layout,
      next: layout,
      devices: [],
      image: List.filled_by(bit_count, address => if address < first_output {
        none
      } else {
        false
      }),
      statuses: Map.of(layout.modules, module => (module.id, Status.missing)),
    },
    mapper: Mapper.new(Plan.compile(layout)),
    bus: Bus.new([], bus_number),
    image: Image.new(shape),
    protection,
  }

  for module in catalog { world.plug(edit rng, module) }
  world
}

fn World.plug(edit self, edit rng: Rng, module: Module) {
  position = rng.below(@model.devices.size + 1)
  @model.devices.insert(position, Device.new(module))
  @bus.plug(position, module)
}

fn World.maybe_change(edit self, edit rng: Rng) {
  match rng.below(8) {
    0 => @plug(edit rng, pick(edit rng, catalog + misfits))
    1 | 2 => if not @model.devices.is_empty() {
      position = rng.below(@model.devices.size)
      @model.devices.remove(position)
      module = @bus.unplug(position)
      if rng.chance(0.5) { @plug(edit rng, module) }
    }
    3 | 4 => {
      var layout = any_valid_layout(edit rng)
      if rng.chance(@protection) { protect(edit rng, edit layout) }
      if rng.chance(0.3) { disturb(edit rng, edit layout.inputs) }
      if rng.chance(0.3) { disturb(edit rng, edit layout.outputs) }
      var plan = Plan.compile(layout) catch _ {
        expect not is_allowed(layout)
        return
      }

      expect is_allowed(layout)
      if rng.chance(0.5) { plan.link(@bus) }
      @mapper.stage(plan)
      @model.next = layout
    }
    else => {}
  }
}

fn World.stir_signals(edit self, edit rng: Rng) {
  for position in 0..@model.devices.size {
    for bit in 0..@model.devices[position].inputs.size {
      is_on = rng.chance(0.5)
      @model.devices[position].inputs[bit] = is_on
      @bus.set_inputs(position, bit, 1, if is_on { 1 } else { 0 })
    }
  }

  for address in first_output..bit_count {
    is_on = rng.chance(0.5)
    @model.image[address] = is_on
    @image.set(address, is_on)
  }
}

fn World.compare(self) {
  for address, expected in @model.image {
    expect @image.get(address) == expected
    expect (((@image.words[address / 64] >> (address % 64)) & 1) == 1) == (expected == true)
  }

  for position, device in @model.devices {
    for bit, is_on in device.outputs { expect (@bus.outputs(position, bit, 1) == 1) == is_on }
  }

  for module in catalog + misfits {
    expect @mapper.status(module.id) == @model.statuses.get(module.id)
  }

  expect @mapper.forced_count() == @model.forces.size
  for address in 0..bit_count {
    expect @mapper.forced_value(address) == @model.forces.get(address)
  }
}

fn World.begin_cycle(edit self) {
  @mapper.begin_cycle(@bus, edit @image)
  @model.begin_cycle()
}

fn World.end_cycle(edit self) {
  @mapper.end_cycle(@image, edit @bus)
  @model.end_cycle()
}

// Now and then, it abandons a cycle.
fn World.run_any_transfer(edit self, edit rng: Rng) {
  @stir_signals(edit rng)
  if @mapper.is_in_cycle and rng.chance(0.8) { @end_cycle() } else { @begin_cycle() }
  @compare()
}

fn World.maybe_interrupt_or_acknowledge(edit self, edit rng: Rng) {
  match rng.below(10) {
    0 | 1 => @maybe_change(edit rng)
    2 | 3 => {
      milliseconds: u64 = pick(edit rng, [0, 1, 1, 4, 4, 5, u64.max_value()])
      @bus.pass_time(milliseconds)
      @model.pass_time(milliseconds)
    }
    4 | 5 => {
      id = pick(edit rng, catalog + misfits).id
      expect @mapper.acknowledge(id) == @model.acknowledge(id)
    }
    6 => {
      var count = 0
      for module in catalog { count += @model.acknowledge(module.id) }
      expect @mapper.acknowledge_all() == count
    }
    7 => if not @model.devices.is_empty() {
      position = rng.below(@model.devices.size)
      module = @bus.unplug(position)
      @bus.plug(position, module)
      @model.devices[position] = Device.new(module)
    }
    else => {}
  }
}

// Sometimes it forces much of the image, and sometimes it releases the last force by itself.
fn World.maybe_force_or_release(edit self, edit rng: Rng) {
  match rng.below(8) {
    0 | 1 | 2 => for _ in 0..any_width(edit rng, 200) {
      (address, is_on) = (rng.below(bit_count), rng.chance(0.5))
      @mapper.force(address, is_on)
      @model.forces[address] = is_on
    }
    3 | 4 => for _ in 0..any_width(edit rng, 20) {
      forced = @model.forces.keys()
      address = pick(edit rng, forced + [rng.below(bit_count)])
      @mapper.release(address)
      _ = @model.forces.swap_remove(address)
    }
    5 => {
      @mapper.release_all()
      @model.forces = Map()
    }
    else => {}
  }
}

test "every bit agrees with a plain model, as modules and layouts come and go" (seed: Int) {
  var rng = random.new(seed)
  var world = World.new(edit rng, protection: 0.0)
  for _ in 0..20 {
    world.maybe_change(edit rng)
    world.stir_signals(edit rng)
    world.begin_cycle()
    world.compare()

    world.maybe_change(edit rng)
    world.stir_signals(edit rng)
    world.end_cycle()
    world.compare()
  }
}

test "every bit agrees with it through trips, interruptions and acknowledgments too" (seed: Int) {
  var rng = random.new(seed)
  var world = World.new(edit rng, protection: 0.8), is_bus_new = false
  for _ in 0..60 {
    for _ in 0..rng.below(4) { world.maybe_interrupt_or_acknowledge(edit rng) }

    // Two new buses with one number can be the same value. So a cycle ends on each one.
    if not is_bus_new and rng.chance(0.05) {
      world.bus = Bus.new(world.bus.modules)
      world.model.devices = world.bus.modules.map(module => Device.new(module))
      is_bus_new = true
    }

    world.compare()
    world.stir_signals(edit rng)
    if world.mapper.is_in_cycle and rng.chance(0.8) {
      world.end_cycle()
      is_bus_new = false
    } else {
      world.begin_cycle()
    }

    world.compare()
  }
}

test "every bit agrees with it while addresses are forced and released too" (seed: Int) {
  var rng = random.new(seed)
  var world = World.new(edit rng, protection: 0.5)
  for _ in 0..40 {
    for _ in 0..rng.below(4) {
      world.maybe_force_or_release(edit rng)
      world.maybe_interrupt_or_acknowledge(edit rng)
    }

    world.compare()
    world.run_any_transfer(edit rng)
  }
}

// Both worlds get the same calls, so their buses differ in nothing but their numbers.
test "every bit agrees with it as two mappers trade buses that are exactly alike" (
  seed: Int,
  number: u32,
) {
  var rng = random.new(seed)
  other_number = number ^ (u32(1) << rng.below(32))
  var worlds = [number, other_number].map(bus_number => {
    var same_rng = random.new(seed)
    World.new(edit same_rng, protection: 1.0, bus_number)
  })

  for _ in 0..20 {
    is_trading = rng.chance(0.3)
    if is_trading {
      worlds.edit_two(0, 1, (a, b) => swap(edit a.bus, edit b.bus))
    }

    step_seed = rng.below(1 << 60)
    for edit world in worlds {
      if is_trading { world.model.change_buses() }
      var same_rng = random.new(step_seed)
      world.run_any_transfer(edit same_rng)
      for _ in 0..4 { world.maybe_interrupt_or_acknowledge(edit same_rng) }
    }
  }
}
