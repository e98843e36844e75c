// A checked layout, together with the transfers that carry it out.
//
// The transfers depend on where the modules are on the bus, which can change at any time. So
// `compile` does all that can fail or allocate, and `link` builds the transfers in the room that it
// set aside, whenever the bus isn't the one that they were built for.

import ./bits
import ./bus { Bus, Fingerprint, ModuleId }
import ./image { Image }
import ./layout { Layout, Refusal, check, is_reordering, is_sound }
import ./transfer { Transfer }

// Only a module that's present is read or driven. One that's mismatched has the right id but other
// sizes, and one that's duplicated shares its id with another module on the bus.
pub type Status = present | missing | mismatched | duplicated

type Placement = at(Size) | absent(Status)

pub type Plan {
  // Its inputs are sorted by address, and its outputs by module and bit.
  pub readonly layout: Layout,
  // Each module's index in the layout.
  indexes: Map<ModuleId, Size>,
  // For each input assignment, the index of its module.
  input_modules: List<Size>,
  // For each module, where its output assignments start and end.
  output_ranges: List<(Size, Size)>,
  // The bus that the remaining fields were built for.
  linked_to: Fingerprint?,
  placements: List<Placement>,
  valid_inputs: List<u64>,
  inputs: Transfer,
  outputs: Transfer,
}
  // However a plan was made, no output bit of its layout has two drivers.
  claim every i, a in @layout.outputs {
    every j, b in @layout.outputs {
      every bit in a.bit..a.bit + a.width {
        i == j or a.module != b.module or not (b.bit <= bit < b.bit + b.width)
      }
    }
  }

// Checks a layout, and sets aside all the memory that it can need on any bus. This needs no mapper,
// so it can run on another core while the cycles go on.
pub fn Plan.compile(layout: Layout) -> Plan fails Refusal {
  claim succeeds == is_sound(layout)
  claim if succeeds { is_reordering(result.layout, layout) }

  checked = check(layout)
  var indexes = Map<ModuleId, Size>(), output_ranges = List<(Size, Size)>()
  for index, module in checked.modules {
    indexes[module.id] = index
    start = checked.outputs.partition_point(assignment => assignment.module < module.id)
    end = checked.outputs.partition_point(assignment => assignment.module <= module.id)
    output_ranges.push((start, end))
  }

  input_modules = checked.inputs.map(assignment => {
    Size(indexes.get(assignment.module) else panic("a checked layout lists its modules"))
  })

  Plan {
    indexes,
    input_modules,
    output_ranges,
    linked_to: none,
    placements: List.filled(checked.modules.size, :absent(:missing)),
    valid_inputs: List.filled(checked.shape.input_words, u64(0)),
    inputs: Transfer.new(checked.inputs.map(assignment => Size(assignment.width))),
    outputs: Transfer.new(checked.outputs.map(assignment => Size(assignment.width))),
    layout: checked,
  }
}

internal fn Plan.read_inputs(edit self, bus: Bus, edit image: Image) {
  @link(bus)
  image.load_inputs(@inputs, bus.input_frame, @valid_inputs)
}

internal fn Plan.write_outputs(edit self, image: Image, edit bus: Bus) {
  @link(bus)
  bus.load_outputs(@outputs, image.words)
}

// Builds the transfers for a bus, unless that's been done. A cycle does this itself when it has to,
// so call it only to spare a new plan's first cycle the time.
pub fn Plan.link(edit self, bus: Bus) {
  if @linked_to == bus.fingerprint { return }

  @place_modules(bus)
  @link_inputs(bus)
  @link_outputs(bus)
  @linked_to = bus.fingerprint
}

fn Plan.place_modules(edit self, bus: Bus) {
  @placements.fill(:absent(:missing))
  for position, module in bus.modules {
    index = @indexes.get(module.id) else continue
    @placements[index] = match @placements[index] {
      :absent(:missing) if module == @layout.modules[index] => :at(position)
      :absent(:missing) => :absent(:mismatched)
      else => :absent(:duplicated)
    }
  }
}

fn Plan.link_inputs(edit self, bus: Bus) {
  @inputs.clear()
  @valid_inputs.fill(0)
  for i, assignment in @layout.inputs {
    :at(position) = @placements[@input_modules[i]] else continue
    @inputs.add(bus.offsets[position].input + assignment.bit, assignment.address, assignment.width)
    bits.set_range(edit @valid_inputs, assignment.address, assignment.width)
  }

  @inputs.finish()
}

// This follows the order of the bus, since a transfer takes its spans in order of destination.
fn Plan.link_outputs(edit self, bus: Bus) {
  @outputs.clear()
  for position, module in bus.modules {
    index = @indexes.get(module.id) else continue
    if @placements[index] is not :at(_) { continue }
    offset = bus.offsets[position].output
    (start, end) = @output_ranges[index]
    for assignment in @layout.outputs[start..end] {
      @outputs.add(assignment.address, offset + assignment.bit, assignment.width)
    }
  }

  @outputs.finish()
}

internal fn Plan.status(self, id: ModuleId) -> Status? {
  match @placements[try @indexes.get(id)] {
    :at(_) => :present
    :absent(why) => why
  }
}

internal fn Plan.step_count(self) -> Size { @inputs.step_count() + @outputs.step_count() }

internal fn Plan.listing(self) -> Text {
  @inputs.listing("input frame", "image") + @outputs.listing("image", "output frame")
}
