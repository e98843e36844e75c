// What a plan's tables and transfers hold, which is why its cycles keep their promises.

part of plan

spec fn is_index_of(indexes: Map<ModuleId, Size>, listed: [Module]) -> Bool {
  (every index, module in listed { indexes.get(module.id) is some(found) and found == index })
    and every id, index in indexes { index < listed.size and listed[index].id == id }
}

spec fn is_placement(placement: Placement, listed: Module, modules: [Module]) -> Bool {
  match placement {
    :at(position) => is_alone(modules, position) and modules[position] == listed
    :absent(why) => why != :present and is_status_of(listed, modules, why)
  }
}

spec fn are_placements(placements: [Placement], listed: [Module], modules: [Module]) -> Bool {
  placements.size == listed.size
    and every index, placement in placements { is_placement(placement, listed[index], modules) }
}

// One more module on the bus only changes the placement of the listed module that has its id.
proof fn placements_with_one_more(
  before: [Placement],
  after: [Placement],
  listed: [Module],
  modules: [Module],
  position: Size,
) {
  require position < modules.size,
    are_placements(before, listed, modules[..position]),
    after.size == before.size

  module = modules[position]

  require every index in 0..listed.size {
    after[index]
      == if listed[index].id != module.id {
        before[index]
      } else {
        before[index].after_finding(position, module == listed[index])
      }
  }

  claim are_placements(after, listed, modules[..position + 1])

  prove every index in 0..listed.size {
    is_placement(after[index], listed[index], modules[..position + 1])
  } by {
    placement_with_one_more(before[index], listed[index], modules, position)
  }
}

proof fn placement_with_one_more(
  before: Placement,
  listed: Module,
  modules: [Module],
  position: Size,
) {
  require position < modules.size, is_placement(before, listed, modules[..position])

  module = modules[position]
  after = if listed.id != module.id {
    before
  } else {
    before.after_finding(position, module == listed)
  }

  claim is_placement(after, listed, modules[..position + 1])

  prove modules[..position + 1][position] == module
  prove every at in 0..position { modules[..position + 1][at] == modules[..position][at] }
}

// A module has a place exactly where the promises say that it's recognized.
proof fn placement_is_recognition(
  layout: Layout,
  modules: [Module],
  index: Size,
  placement: Placement,
) {
  require is_sound(layout),
    index < layout.modules.size,
    is_placement(placement, layout.modules[index], modules)
  claim every position in 0..modules.size {
    is_recognized_at(layout, modules, layout.modules[index].id, position)
      == (placement is :at(at) and at == position)
  }
}

// Inputs.

spec fn are_input_modules(input_modules: [Size], layout: Layout) -> Bool {
  input_modules.size == layout.inputs.size and every i, index in input_modules {
    index < layout.modules.size and layout.modules[index].id == layout.inputs[i].module
  }
}

spec fn are_inputs_linked(
  layout: Layout,
  modules: [Module],
  transfer: Transfer,
  valid: [u64],
) -> Bool {
  transfer.is_finished()
    and marks_valid(valid, transfer)
    and has_inputs_up_to(layout, modules, transfer, layout.inputs.size)
}

spec fn marks_valid(valid: [u64], transfer: Transfer) -> Bool {
  every address in 0..valid.size * 64 { bit_at(valid, address) == (transfer.source(address) >= 0) }
}

// The transfer has the first `done` input assignments of the modules that are recognized, and
// nothing else.
spec fn has_inputs_up_to(layout: Layout, modules: [Module], transfer: Transfer, done: Int) -> Bool {
  require 0 <= done <= layout.inputs.size

  (every i in 0..done {
    every position in 0..modules.size {
      if is_recognized_at(layout, modules, layout.inputs[i].module, position) {
        has_input(transfer, layout.inputs[i], input_start(modules, position))
      }
    }
  })
    and (every address in 0..transfer.end() {
      transfer.source(address) < 0 or is_supplied(layout, modules, address)
    })
    and every i in done..layout.inputs.size { transfer.end() <= layout.inputs[i].address }
}

spec fn has_input(transfer: Transfer, a: Assignment, start: Int) -> Bool {
  every address in a.address..a.address + a.width {
    transfer.source(address) == start + a.bit + address - a.address
  }
}

proof fn inputs_with_one_skipped(
  layout: Layout,
  modules: [Module],
  transfer: Transfer,
  done: Size,
) {
  require done < layout.inputs.size, has_inputs_up_to(layout, modules, transfer, done)
  require every position in 0..modules.size {
    not is_recognized_at(layout, modules, layout.inputs[done].module, position)
  }

  claim has_inputs_up_to(layout, modules, transfer, done + 1)
}

proof fn inputs_with_one_added(
  layout: Layout,
  modules: [Module],
  before: Transfer,
  after: Transfer,
  done: Size,
  position: Size,
) {
  require done < layout.inputs.size,
    are_in_address_order(layout.inputs),
    has_inputs_up_to(layout, modules, before, done)

  a = layout.inputs[done]

  require is_recognized_at(layout, modules, a.module, position)
  require after.adds_to(before, input_start(modules, position) + a.bit, a.address, a.width)

  claim has_inputs_up_to(layout, modules, after, done + 1)
}
