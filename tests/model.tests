// Compares the package with a model that looks up one bit at a time, as a cabinet is rewired at
// random. The model keeps its own copy of every bit, and knows nothing of words or frames.

import imagemap { Assignment, Bus, Image, Layout, Mapper, Module, Plan, Shape, Status }
import random { Rng }

const shape = Shape { input_words: 5, output_words: 4 }
const first_output = 320
const bit_count = 576

data Device { module: Module, inputs: List<Bool>, outputs: List<Bool> }

type Model { running: Layout, next: Layout, devices: List<Device>, image: List<Bool?> }

fn Model.status(self, id: u32) -> Status? {
  listed = try @running.modules.first_where(module => module.id == id)
  match @devices.filter(device => device.module.id == id) {
    [] => :missing
    [only] => if only.module == listed { :present } else { :mismatched }
    else => :duplicated
  }
}

fn Model.recognizes(self, module: Module) -> Bool {
  @running.modules.has(module) and @devices.count(other => other.module.id == module.id) == 1
}

fn Model.begin_cycle(edit self) {
  @running = @next
  for address in 0..first_output { @image[address] = none }
  for a in @running.inputs {
    for device in @devices {
      if device.module.id != a.module or not @recognizes(device.module) { continue }
      for i in 0..a.width { @image[a.address + i] = device.inputs[a.bit + i] }
    }
  }
}

fn Model.end_cycle(edit self) {
  for at in 0..@devices.size {
    module = @devices[at].module
    var outputs = List.filled(module.output_bits, false)
    for a in @running.outputs {
      if module.id != a.module or not @recognizes(module) { continue }
      for i in 0..a.width { outputs[a.bit + i] = @image[a.address + i] == true }
    }

    @devices[at].outputs = outputs
  }
}

fn is_allowed(layout: Layout) -> Bool {
  if Set.of(layout.modules.map(module => module.id)).size < layout.modules.size { return false }
  var fed = Set<Int>(), driven = Set<(u32, Int)>()
  for a in layout.inputs {
    module = layout.modules.first_where(m => m.id == a.module) else return false
    for i in 0..a.width {
      if a.bit + i >= module.input_bits or a.address + i >= first_output { return false }
      if not fed.add(a.address + i) { return false }
    }
  }

  for a in layout.outputs {
    module = layout.modules.first_where(m => m.id == a.module) else return false
    for i in 0..a.width {
      if a.bit + i >= module.output_bits { return false }
      if not (first_output <= a.address + i < bit_count) { return false }
      if not driven.add((a.module, a.bit + i)) { return false }
    }
  }

  true
}

const catalog: List<Module> = [
  Module { id: 0, input_bits: 8, output_bits: 8 },
  Module { id: 7, input_bits: 3 },
  Module { id: 3, output_bits: 61 },
  Module { id: 5, input_bits: 64, output_bits: 64 },
  Module { id: 0xffff_ffff, input_bits: 200, output_bits: 260 },
]

// These have the id of another module, or one that no layout lists.
const misfits: List<Module> = [
  Module { id: 0, input_bits: 8, output_bits: 9 },
  Module { id: 4, input_bits: 13, output_bits: 13 },
  Module { id: 0x105, input_bits: 64, output_bits: 64 },
]

fn pick<T: Copy>(edit rng: Rng, items: [T]) -> T { rng.choice(items) else panic("no items") }

// Returns a number from 1 to `most`, and favors both ends.
fn any_width(edit rng: Rng, most: Int) -> Int {
  pick(edit rng, [1, 1 + rng.below(min(most, 8)), 1 + rng.below(most), most])
}

fn any_gap(edit rng: Rng) -> Int {
  if rng.chance(0.7) { 0 } else { rng.below(20) }
}

fn any_valid_layout(edit rng: Rng) -> Layout {
  var layout = Layout { shape, modules: rng.sample(catalog, 3 + rng.below(3)) }
  var address = any_gap(edit rng)
  while address < first_output {
    module = pick(edit rng, layout.modules.filter(m => m.input_bits > 0))
    width = any_width(edit rng, min(module.input_bits, first_output - address))
    bit = rng.below(module.input_bits - width + 1)
    layout.inputs.push(Assignment { address, module: module.id, bit, width })
    address += width + any_gap(edit rng)
  }

  for module in copy layout.modules {
    var bit = any_gap(edit rng)
    while bit < module.output_bits {
      width = any_width(edit rng, min(module.output_bits - bit, bit_count - first_output))
      source = rng.between(first_output, bit_count - width)
      layout.outputs.push(Assignment { address: source, module: module.id, bit, width })
      bit += width + any_gap(edit rng)
    }
  }

  rng.shuffle(edit layout.inputs)
  rng.shuffle(edit layout.outputs)
  layout
}

// Makes a small slip, which may or may not spoil the assignments.
fn disturb(edit rng: Rng, edit assignments: List<Assignment>) {
  if assignments.is_empty() { return }
  edit assignment = assignments[rng.below(assignments.size)]
  match rng.below(4) {
    0 => assignment.address += 1
    1 => assignment.bit += 1
    2 => assignment.width += 1
    else => assignment.module = pick(edit rng, catalog + misfits).id
  }
}

type World { model: Model, mapper: Mapper, bus: Bus, image: Image }

fn World.plug(edit self, edit rng: Rng, module: Module) {
  position = rng.below(@model.devices.size + 1)
  inputs = List.filled(module.input_bits, false)
  @model.devices.insert(position, Device {
    module,
    inputs,
    outputs: List.filled(module.output_bits, false),
  })

  @bus.plug(position, module)
}

fn World.maybe_change(edit self, edit rng: Rng) {
  match rng.below(8) {
    0 => @plug(edit rng, pick(edit rng, catalog + misfits))
    1 | 2 => if not @model.devices.is_empty() {
      position = rng.below(@model.devices.size)
      @model.devices.remove(position)
      module = @bus.unplug(position)
      if rng.chance(0.5) { @plug(edit rng, module) }
    }
    3 | 4 => {
      var layout = any_valid_layout(edit rng)
      if rng.chance(0.3) { disturb(edit rng, edit layout.inputs) }
      if rng.chance(0.3) { disturb(edit rng, edit layout.outputs) }
      var plan = Plan.compile(layout) catch _ {
        expect not is_allowed(layout)
        return
      }

      expect is_allowed(layout)
      if rng.chance(0.5) { plan.link(@bus) }
      @mapper.stage(plan)
      @model.next = layout
    }
    else => {}
  }
}

fn World.stir_signals(edit self, edit rng: Rng) {
  for position in 0..@model.devices.size {
    for bit in 0..@model.devices[position].inputs.size {
      is_on = rng.chance(0.5)
      @model.devices[position].inputs[bit] = is_on
      @bus.set_inputs(position, bit, 1, if is_on { 1 } else { 0 })
    }
  }

  for address in first_output..bit_count {
    is_on = rng.chance(0.5)
    @model.image[address] = is_on
    @image.set(address, is_on)
  }
}

fn World.compare(self) {
  for address, expected in @model.image {
    expect @image.get(address) == expected
    expect (((@image.words[address / 64] >> (address % 64)) & 1) == 1) == (expected == true)
  }

  for position, device in @model.devices {
    for bit, is_on in device.outputs { expect (@bus.outputs(position, bit, 1) == 1) == is_on }
  }

  for module in catalog + misfits { expect @mapper.status(module.id) == @model.status(module.id) }
}

test "every bit agrees with a plain model, as modules and layouts come and go" (seed: Int) {
  var rng = random.new(seed)
  layout = any_valid_layout(edit rng)
  var world = World {
    model: Model {
      running: layout,
      next: layout,
      devices: [],
      image: List.filled(bit_count, none),
    },
    mapper: Mapper.new(Plan.compile(layout)),
    bus: Bus.new([]),
    image: Image.new(shape),
  }

  for module in catalog { world.plug(edit rng, module) }
  for _ in 0..20 {
    world.maybe_change(edit rng)
    world.stir_signals(edit rng)
    world.mapper.begin_cycle(world.bus, edit world.image)
    world.model.begin_cycle()
    world.compare()

    world.maybe_change(edit rng)
    world.stir_signals(edit rng)
    world.mapper.end_cycle(world.image, edit world.bus)
    world.model.end_cycle()
    world.compare()
  }
}
