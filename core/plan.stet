// A checked layout, together with the transfers that carry it out.
//
// The transfers depend on where the modules are on the bus, which can change at any time. So
// `compile` does all that can fail or allocate, and `link` builds the transfers in the room that it
// set aside, whenever the bus isn't the one that they were built for.
//
// A layout's protection is in the parts: latches.stet has the guards and the reporting of trips,
// and safe_states.stet sets the bus's watchdog.

part latches, safe_states, proofs/plan

import ./bits { bit_at }
import ./bus { Bus, History, Module, ModuleId, input_start, output_start, safe_value }
import ./fingerprint {
  Fingerprint, different_modules_hash_different_bytes, hash_of, is_hash_collision,
}
import ./forces { Forces }
import ./image { Image }
import ./layout {
  Assignment, Layout, Refusal, are_in_address_order, are_in_bit_order, check, is_reordering,
  is_sound,
}
import ./memory { set_aside }
import ./promises {
  drives_outputs, fits_latch, gives_safe_states, holds_outputs, is_next_latch, latch_at,
  restarts_timers, is_alone, is_driven, is_recognized_at, is_status, is_status_of, is_supplied,
  shows_inputs, value_to_send,
}
import ./transfer { Transfer }

// A module that's present, waiting or timed out is recognized, and no other is read or driven. One
// that's mismatched has the right id but other sizes, and one that's duplicated shares its id with
// another module on the bus.
pub type Status = present | missing | mismatched | duplicated | waiting | timed_out

// A listed module's position on the bus, or why it isn't recognized.
type Placement = at(Size) | missing | mismatched | duplicated

pub type Plan {
  // Its inputs are sorted by address, and its outputs by module and bit.
  pub readonly layout: Layout,
  // Each module's index in the layout.
  indexes: Map<ModuleId, Size>,
  // For each input assignment, the index of its module.
  input_modules: List<Size>,
  // For each module, where its output assignments start and end.
  output_ranges: List<(Size, Size)>,
  // For each module, whether the layout guards it.
  is_guarded: List<Bool>,
  // The bus that the remaining fields were built for, or none before and while they're built.
  linked_to: Fingerprint?,
  // That bus's modules, which only the proofs keep.
  linked_modules: ProofOnly<List<Module>>,
  placements: List<Placement>,
  inputs: Transfer,
  outputs: Transfer,
  // What the mapper that runs this plan remembers of each module.
  latches: List<Latch>,
  // These spare a transfer from looking at each latch. In a blank plan, they're all unacknowledged.
  // In a settled one, they stay as they are until a module is interrupted.
  is_blank: Bool = true,
  is_settled: Bool = false,
}
  // However a plan was made, no output bit of its layout has two drivers.
  claim every i, a in @layout.outputs {
    every j, b in @layout.outputs {
      every bit in a.bit..a.bit + a.width {
        i == j or a.module != b.module or not (b.bit <= bit < b.bit + b.width)
      }
    }
  }
  // The tables that `compile` made fit the layout.
  claim is_sound(@layout) and is_index_of(@indexes, @layout.modules)
  claim are_in_address_order(@layout.inputs) and are_input_modules(@input_modules, @layout)
  claim are_in_bit_order(@layout.outputs)
    and are_output_ranges(@output_ranges, @layout, @layout.modules.size)
  claim are_widths_of(@inputs.widths, @layout.inputs)
    and are_widths_of(@outputs.widths, @layout.outputs)
  claim are_guards(@is_guarded, @layout.modules, @layout.guarded)
  // What `link` made is right for the bus that it saw.
  claim are_placements(@placements, @layout.modules, @linked_modules)
  claim if @linked_to is some(fingerprint) {
    fingerprint.hash == hash_of(@linked_modules)
      and @inputs.stays_inside(fingerprint.input_words, @layout.shape.input_words)
      and @outputs.stays_inside(word_count(@layout), fingerprint.output_words)
  }
  claim if @linked_to is not none { are_inputs_linked(@layout, @linked_modules, @inputs) }
  claim if @linked_to is not none { are_outputs_linked(@layout, @linked_modules, @outputs) }
  // The flags are true of the latches.
  claim @latches.size == @layout.modules.size
  claim if @is_blank {
    every latch in @latches { latch == :unacknowledged }
  }
  claim if @is_settled {
    every index, latch in @latches { is_steady(latch, @placements[index]) }
  }

// The modules that were on the bus when the plan was last linked. At first it's empty.
pub spec fn Plan.seen_modules(self) -> [Module] { @linked_modules }

internal spec fn Plan.is_linked(self) -> Bool { @linked_to is not none }

// These words have a 1 for just the input addresses that the steps give a bit to.
internal spec fn Plan.has_valid_inputs(self, valid: [u64]) -> Bool {
  valid.size == @layout.shape.input_words and every address in 0..valid.size * 64 {
    bit_at(valid, address) == (@inputs.source(address) >= 0)
  }
}

// Compiling.

// Checks a layout, and sets aside all the memory that it can need on any bus. This needs no mapper,
// so it can run on another core while the cycles go on. The memory depends on how many modules and
// assignments there are, and not on any size in the layout, which may yet be refused.
pub fn Plan.compile(layout: Layout) -> Plan fails Refusal {
  claim succeeds == is_sound(layout)
  claim if succeeds { is_reordering(result.layout, layout) }
  claim if succeeds { result.seen_modules() == [] }
  claim never panics

  checked = check(layout)
  var indexes = Map<ModuleId, Size>(), output_ranges = List<(Size, Size)>()
  for index, module in checked.modules {
    invariant is_index_of(indexes, checked.modules[..index])
    invariant are_output_ranges(output_ranges, checked, index)

    indexes[module.id] = index
    start = checked.outputs.partition_point(assignment => assignment.module < module.id)
    end = checked.outputs.partition_point(assignment => assignment.module <= module.id)
    output_ranges.push((start, end))
  }

  input_modules = checked.inputs.map(assignment => {
    Size(indexes.get(assignment.module) else panic("a checked layout lists its modules"))
  })

  var is_guarded = set_aside(checked.modules.size, false)
  for done, id in checked.guarded {
    invariant are_guards(is_guarded, checked.modules, checked.guarded[..done])

    is_guarded[indexes.get(id) else panic("a checked layout lists its modules")] = true
  }

  Plan {
    indexes,
    input_modules,
    output_ranges,
    is_guarded,
    linked_to: none,
    linked_modules: proof_only([]),
    placements: set_aside(checked.modules.size, :missing),
    inputs: Transfer.new(checked.inputs.map(assignment => Size(assignment.width))),
    outputs: Transfer.new(checked.outputs.map(assignment => Size(assignment.width))),
    latches: set_aside(checked.modules.size, :unacknowledged),
    layout: checked,
  }
}

// Linking.

internal fn Plan.is_linked_to(self, bus: Bus) -> Bool {
  claim if result {
    @seen_modules() == bus.modules or is_hash_collision(@seen_modules(), bus.modules)
  }

  proof different_modules_hash_different_bytes(@linked_modules, bus.modules)
  @linked_to == bus.fingerprint
}

// Builds the transfers for a bus, unless that's been done. A cycle does this itself when it has to,
// so call it only to spare a new plan's first cycle the time.
pub fn Plan.link(edit self, bus: Bus) {
  claim @layout == old @layout and @linked_to == bus.fingerprint and @latches == old @latches
  claim @seen_modules() == bus.modules or is_hash_collision(@seen_modules(), bus.modules)
  claim never panics

  // A steady cycle's speed depends on this, and its bits wouldn't show the difference.
  claim if old @linked_to == bus.fingerprint { Transfer.clear never called }

  if @is_linked_to(bus) { return }

  @linked_to = none
  @is_settled = false
  @place_modules(bus)
  @link_inputs(bus)
  @link_outputs(bus)
  @linked_to = bus.fingerprint
}

fn Plan.place_modules(edit self, bus: Bus) {
  proved require @linked_to is none, not @is_settled
  claim @linked_modules == bus.modules

  @placements.fill(:missing)
  for position, module in bus.modules {
    spec before = @placements
    if @indexes.get(module.id) is some(index) {
      @placements[index] =
        @placements[index].after_finding(position, module == @layout.modules[index])
    }

    proof placements_with_one_more(before, @placements, @layout.modules, bus.modules, position)
  }

  @linked_modules = proof_only(bus.modules)
}

// Takes account of one more module with the right id.
fn Placement.after_finding(self, position: Size, has_right_sizes: Bool) -> Placement {
  match self {
    :missing if has_right_sizes => :at(position)
    :missing => :mismatched
    else => :duplicated
  }
}

// Returns the position of a listed module, if it's recognized. It looks at the bus too, so that a
// transfer stays inside the module even if two buses' hashes were to collide.
inline fn Plan.position_on(self, bus: Bus, index: Size) -> Size? {
  proved require index < @layout.modules.size
  claim if result is some(position) {
    bus.modules.get(position) == @layout.modules[index] and @placements[index] is :at(_)
  }

  claim if @linked_modules == bus.modules {
    every position in 0..bus.modules.size {
      is_recognized_at(@layout, @linked_modules, @layout.modules[index].id, position)
        == (result is some(at) and at == position)
    }
  }

  :at(position) = @placements[index] else return none
  if bus.modules.get(position) == @layout.modules[index] { position } else { none }
}

fn Plan.link_inputs(edit self, bus: Bus) {
  proved require @linked_to is none, @linked_modules == bus.modules
  claim are_inputs_linked(@layout, @linked_modules, @inputs)
  claim @inputs.stays_inside(bus.input_frame.size, @layout.shape.input_words)

  @inputs.clear()
  for i, assignment in @layout.inputs {
    invariant has_inputs_up_to(@layout, @linked_modules, @inputs, i)
    invariant @inputs.widths == old @inputs.widths and @inputs.unused.size == @layout.inputs.size
    invariant every later in i..@layout.inputs.size {
      @inputs.unused[later] == @layout.inputs[later].width
    }

    proof placement_is_recognition(
      @layout,
      @linked_modules,
      @input_modules[i],
      @placements[@input_modules[i]],
    )
    :at(position) = @placements[@input_modules[i]] else {
      proof inputs_with_one_skipped(@layout, @linked_modules, @inputs, i)
      continue
    }

    @inputs.add(
      bus.offsets[position].input + assignment.bit,
      assignment.address,
      assignment.width,
      proof_only(i),
    )
  }

  @inputs.finish()
}

// This follows the order of the bus, since a transfer takes its spans in order of destination.
fn Plan.link_outputs(edit self, bus: Bus) {
  proved require @linked_to is none, @linked_modules == bus.modules
  claim are_outputs_linked(@layout, @linked_modules, @outputs)
  claim @outputs.stays_inside(word_count(@layout), bus.output_frame.size)

  @outputs.clear()
  for position, module in bus.modules {
    invariant has_outputs_up_to(@layout, @linked_modules, @outputs, position)
    invariant @outputs.end() <= output_start(@linked_modules, position)
    invariant @outputs.widths == old @outputs.widths
      and @outputs.unused.size == @layout.outputs.size
    invariant every i, a in @layout.outputs {
      @outputs.unused[i] == a.width
        or any earlier in 0..position { @linked_modules[earlier].id == a.module }
    }

    index = @indexes.get(module.id) else continue
    proof placement_is_recognition(@layout, @linked_modules, index, @placements[index])
    if @placements[index] is not :at(_) { continue }
    (start, end) = @output_ranges[index]
    spec before = @outputs
    add_outputs(edit @outputs, @layout.outputs, start, end, bus.offsets[position].output)
    proof outputs_with_one_more_module(@layout, bus, before, @outputs, position, start, end)
  }

  @outputs.finish()
}

// Adds the assignments from `start` to `end`, which are those of a module whose bits are at
// `offset`.
inline fn add_outputs(
  edit transfer: Transfer,
  outputs: [Assignment],
  start: Size,
  end: Size,
  offset: Size,
) {
  proved require start <= end <= outputs.size, transfer.end() <= offset, are_in_bit_order(outputs)
  proved require every i in start..end { outputs[i].module == outputs[start].module }
  proved require transfer.unused.size == outputs.size
  proved require every i in start..end {
    transfer.unused[i] == outputs[i].width
      and outputs[i].address + outputs[i].width <= 1 << 56
      and offset + outputs[i].bit + outputs[i].width <= 1 << 56
  }

  claim adds_outputs(old transfer, transfer, outputs, start, end, offset)
  claim uses_only(old transfer, transfer, start, end)
  claim never panics

  for i in start..end {
    invariant adds_outputs(old transfer, transfer, outputs, start, i, offset)
    invariant uses_only(old transfer, transfer, start, i)

    assignment = outputs[i]
    transfer.add(assignment.address, offset + assignment.bit, assignment.width, proof_only(i))
  }
}

// Running.

// Gives `valid` a 1 for each input address that a module supplies, and a 0 for the others.
internal fn Plan.mark_valid_inputs(self, edit valid: [u64]) {
  proved require @is_linked(), valid.size == @layout.shape.input_words
  claim @has_valid_inputs(valid)
  claim never panics

  @inputs.mark_destinations(edit valid)
}

internal fn Plan.read_inputs(self, bus: Bus, valid: [u64], forces: Forces, edit image: Image) {
  proved require @is_linked_to(bus), @has_valid_inputs(valid), image.shape == @layout.shape
  proved require forces.shape == @layout.shape
  claim image.has_outputs_of(old image)
  claim if @seen_modules() == bus.modules { shows_inputs(@layout, forces.by_address, bus, image) }
  claim never panics

  image.load_inputs(@inputs, bus.input_frame, valid, forces)
}

// If anything is forced, the outputs are put together in `scratch`, since the image has to keep
// what the program wrote.
internal fn Plan.write_outputs(
  self,
  image: Image,
  forces: Forces,
  edit scratch: [u64],
  edit bus: Bus,
) {
  proved require @is_linked_to(bus), image.shape == @layout.shape
  proved require forces.shape == @layout.shape, scratch.size == image.words.size
  claim bus.differs_only_in_outputs(old bus)
  claim if @seen_modules() == bus.modules {
    drives_outputs(@layout, forces.by_address, @held(), image, bus)
  }

  claim if @seen_modules() == bus.modules { holds_outputs(@layout, @held(), old bus, bus) }
  claim never panics

  words = if forces.count == 0 {
    image.words[..]
  } else {
    forces.override_outputs(image.words, edit scratch)
    scratch[..]
  }

  prove every address in @layout.shape.first_output()..@layout.shape.bit_count() {
    value_to_send(forces.by_address, image, address) == bit_at(words, address)
  }

  if not @is_any_waiting() { return bus.load_outputs(@outputs, words) }

  // The steps overwrite every output, so the ones to keep have to be saved first.
  @load_safe_states(edit bus)
  bus.load_outputs(@outputs, words)
  @hold_waiting_modules(edit bus)
}

// Reporting.

internal fn Plan.status(self, id: ModuleId) -> Status? {
  claim is_status(@layout, @seen_modules(), id, result)
  claim fits_latch(result, @latch_of(id), @held().has(id))

  @status_at(try @indexes.get(id))
}

fn Plan.status_at(self, index: Size) -> Status {
  proved require index < @layout.modules.size

  match @placements[index] {
    :at(_) if @latches[index] is :trip_reported | :trip_unreported | :trip_over => :timed_out
    :at(_) if @is_waiting(index) => :waiting
    :at(_) => :present
    :missing => :missing
    :mismatched => :mismatched
    :duplicated => :duplicated
  }
}

internal fn Plan.step_count(self) -> Size { @inputs.step_count() + @outputs.step_count() }

internal fn Plan.listing(self) -> Text {
  @inputs.listing("input frame", "image") + @outputs.listing("image", "output frame")
}
