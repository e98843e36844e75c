// What a plan's tables and transfers hold, which is why its cycles keep their promises.

part of plan

spec fn is_index_of(indexes: Map<ModuleId, Size>, listed: [Module]) -> Bool {
  (every index, module in listed { indexes.get(module.id) is some(found) and found == index })
    and every id, index in indexes { index < listed.size and listed[index].id == id }
}

spec fn is_placement(placement: Placement, listed: Module, modules: [Module]) -> Bool {
  match placement {
    :at(position) => is_alone(modules, position) and modules[position] == listed
    :missing => is_status_of(listed, modules, :missing)
    :mismatched => is_status_of(listed, modules, :mismatched)
    :duplicated => is_status_of(listed, modules, :duplicated)
  }
}

spec fn are_placements(placements: [Placement], listed: [Module], modules: [Module]) -> Bool {
  placements.size == listed.size
    and every index, placement in placements { is_placement(placement, listed[index], modules) }
}

// One more module on the bus only changes the placement of the listed module that has its id.
proof fn placements_with_one_more(
  before: [Placement],
  after: [Placement],
  listed: [Module],
  modules: [Module],
  position: Size,
) {
  require position < modules.size,
    are_placements(before, listed, modules[..position]),
    after.size == before.size

  module = modules[position]

  require every index in 0..listed.size {
    after[index]
      == if listed[index].id != module.id {
        before[index]
      } else {
        before[index].after_finding(position, module == listed[index])
      }
  }

  claim are_placements(after, listed, modules[..position + 1])
}

// A module has a place exactly where the promises say that it's recognized.
proof fn placement_is_recognition(
  layout: Layout,
  modules: [Module],
  index: Size,
  placement: Placement,
) {
  require is_sound(layout),
    index < layout.modules.size,
    is_placement(placement, layout.modules[index], modules)
  claim every position in 0..modules.size {
    is_recognized_at(layout, modules, layout.modules[index].id, position)
      == (placement is :at(at) and at == position)
  }
}

// Inputs.

spec fn are_input_modules(input_modules: [Size], layout: Layout) -> Bool {
  input_modules.size == layout.inputs.size and every i, index in input_modules {
    index < layout.modules.size and layout.modules[index].id == layout.inputs[i].module
  }
}

spec fn are_inputs_linked(layout: Layout, modules: [Module], transfer: Transfer) -> Bool {
  transfer.is_finished() and has_inputs_up_to(layout, modules, transfer, layout.inputs.size)
}

// The transfer has the first `done` input assignments of the modules that are recognized, and
// nothing else.
spec fn has_inputs_up_to(layout: Layout, modules: [Module], transfer: Transfer, done: Int) -> Bool {
  require 0 <= done <= layout.inputs.size

  (every i in 0..done {
    every position in 0..modules.size {
      if is_recognized_at(layout, modules, layout.inputs[i].module, position) {
        has_input(transfer, layout.inputs[i], input_start(modules, position))
      }
    }
  })
    and (every address in 0..transfer.end() {
      transfer.source(address) < 0 or is_supplied(layout, modules, address)
    })
    and every i in done..layout.inputs.size { transfer.end() <= layout.inputs[i].address }
}

spec fn has_input(transfer: Transfer, a: Assignment, start: Int) -> Bool {
  every address in a.address..a.address + a.width {
    transfer.source(address) == start + a.bit + address - a.address
  }
}

proof fn inputs_with_one_skipped(
  layout: Layout,
  modules: [Module],
  transfer: Transfer,
  done: Size,
) {
  require done < layout.inputs.size, has_inputs_up_to(layout, modules, transfer, done)
  require every position in 0..modules.size {
    not is_recognized_at(layout, modules, layout.inputs[done].module, position)
  }

  claim has_inputs_up_to(layout, modules, transfer, done + 1)
}

// Outputs.

spec fn word_count(layout: Layout) -> Int { layout.shape.input_words + layout.shape.output_words }

// These are the ranges of the first `done` modules.
spec fn are_output_ranges(ranges: [(Size, Size)], layout: Layout, done: Int) -> Bool {
  ranges.size == done and done <= layout.modules.size and every index, range in ranges {
    is_range_of(layout.outputs, layout.modules[index].id, range.0, range.1)
  }
}

spec fn is_range_of(outputs: [Assignment], id: ModuleId, start: Int, end: Int) -> Bool {
  0 <= start <= end <= outputs.size
    and every i, a in outputs { (start <= i < end) == (a.module == id) }
}

spec fn are_outputs_linked(layout: Layout, modules: [Module], transfer: Transfer) -> Bool {
  transfer.is_finished() and has_outputs_up_to(layout, modules, transfer, modules.size)
}

// The transfer has the assignments of those of the first `done` modules that are recognized, and
// drives nothing else.
spec fn has_outputs_up_to(
  layout: Layout,
  modules: [Module],
  transfer: Transfer,
  done: Int,
) -> Bool {
  (every a in layout.outputs {
    every position in 0..done {
      if is_recognized_at(layout, modules, a.module, position) {
        has_output(transfer, a, output_start(modules, position))
      }
    }
  })
    and every position, module in modules {
      every bit in 0..module.output_bits {
        transfer.source(output_start(modules, position) + bit) < 0
          or is_driven(layout, modules, position, bit)
      }
    }
}

spec fn has_output(transfer: Transfer, a: Assignment, offset: Int) -> Bool {
  every to in offset + a.bit..offset + a.bit + a.width {
    transfer.source(to) == a.address + to - offset - a.bit
  }
}

spec fn adds_outputs(
  before: Transfer,
  after: Transfer,
  outputs: [Assignment],
  start: Int,
  end: Int,
  offset: Int,
) -> Bool {
  require 0 <= start <= end <= outputs.size

  after.end()
      == (if start == end {
        before.end()
      } else {
        offset + outputs[end - 1].bit + outputs[end - 1].width
      })
    and (every i in start..end { has_output(after, outputs[i], offset) })
    and (every to in 0..before.end() { after.source(to) == before.source(to) })
    and every to in before.end()..after.end() {
      after.source(to) < 0 or any i in start..end {
        outputs[i].bit <= to - offset < outputs[i].bit + outputs[i].width
      }
    }
}

proof fn outputs_with_one_more_module(
  layout: Layout,
  bus: Bus,
  before: Transfer,
  after: Transfer,
  position: Size,
  start: Size,
  end: Size,
) {
  modules = bus.modules
  offset = output_start(modules, position)

  require is_sound(layout), position < modules.size
  require is_recognized_at(layout, modules, modules[position].id, position)
  require is_range_of(layout.outputs, modules[position].id, start, end)
  require has_outputs_up_to(layout, modules, before, position), before.end() <= offset
  require adds_outputs(before, after, layout.outputs, start, end, offset)

  claim has_outputs_up_to(layout, modules, after, position + 1)
  claim after.end() <= offset + modules[position].output_bits
  claim if before.stays_inside(word_count(layout), bus.output_frame.size) {
    after.stays_inside(word_count(layout), bus.output_frame.size)
  }
}

// Room. Each assignment has its own share of a transfer's room, and is added at most once.

spec fn are_widths_of(widths: [Size], assignments: [Assignment]) -> Bool {
  widths.size == assignments.size and every i, a in assignments { widths[i] == a.width }
}

spec fn uses_only(before: Transfer, after: Transfer, start: Int, end: Int) -> Bool {
  after.widths == before.widths
    and after.unused.size == before.unused.size
    and every i in 0..after.unused.size { start <= i < end or after.unused[i] == before.unused[i] }
}

// Guards and safe states.

spec fn are_guards(is_guarded: [Bool], listed: [Module], guarded: [ModuleId]) -> Bool {
  is_guarded.size == listed.size
    and every index, module in listed { is_guarded[index] == guarded.has(module.id) }
}

// A latch that the next transfer leaves as it is, unless its module has been interrupted.
spec fn is_steady(latch: Latch, placement: Placement) -> Bool {
  latch == :unacknowledged or (latch == :acknowledged and placement is :at(_))
}

// The bus has the safe states of the first `done` listed modules, and every other is off.
spec fn has_safe_states_up_to(layout: Layout, bus: Bus, done: Int) -> Bool {
  require 0 <= done <= layout.modules.size

  (every a in layout.outputs {
    every position in 0..bus.modules.size {
      if is_recognized_at(layout, bus.modules, a.module, position)
          and layout.modules[..done].has(bus.modules[position]) {
        has_safe_state(bus, position, a)
      }
    }
  })
    and every position, module in bus.modules {
      every bit in 0..module.output_bits {
        not bus.safe_at(position, bit)
          or (is_driven(layout, bus.modules, position, bit) and layout.modules[..done].has(module))
      }
    }
}

spec fn has_safe_state(bus: Bus, position: Int, a: Assignment) -> Bool {
  every bit in a.bit..a.bit + a.width {
    bus.safe_at(position, bit) == safe_value(a.safe_state, bus.output_at(position, bit))
  }
}

// The module at a position has been given the safe states of the assignments from `start` to `end`,
// and no other safe state has changed.
spec fn adds_safe_states(
  before: Bus,
  after: Bus,
  position: Int,
  outputs: [Assignment],
  start: Int,
  end: Int,
) -> Bool {
  require 0 <= start <= end <= outputs.size

  (every i in start..end { has_safe_state(after, position, outputs[i]) })
    and every at, module in after.modules {
      every bit in 0..module.output_bits {
        after.safe_at(at, bit) == before.safe_at(at, bit)
          or (at == position
            and any i in start..end { outputs[i].bit <= bit < outputs[i].bit + outputs[i].width })
      }
    }
}
