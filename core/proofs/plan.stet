// What a plan's tables and transfers hold, which is why its cycles keep their promises.

part of plan

spec fn is_index_of(indexes: Map<ModuleId, Size>, listed: [Module]) -> Bool {
  (every index, module in listed { indexes.get(module.id) is some(found) and found == index })
    and every id, index in indexes { index < listed.size and listed[index].id == id }
}

spec fn is_placement(placement: Placement, listed: Module, modules: [Module]) -> Bool {
  match placement {
    :at(position) => is_alone(modules, position) and modules[position] == listed
    :absent(why) => why != :present and is_status_of(listed, modules, why)
  }
}

spec fn are_placements(placements: [Placement], listed: [Module], modules: [Module]) -> Bool {
  placements.size == listed.size
    and every index, placement in placements { is_placement(placement, listed[index], modules) }
}

// One more module on the bus only changes the placement of the listed module that has its id.
proof fn placements_with_one_more(
  before: [Placement],
  after: [Placement],
  listed: [Module],
  modules: [Module],
  position: Size,
) {
  require position < modules.size,
    are_placements(before, listed, modules[..position]),
    after.size == before.size

  module = modules[position]

  require every index in 0..listed.size {
    after[index]
      == if listed[index].id != module.id {
        before[index]
      } else {
        before[index].after_finding(position, module == listed[index])
      }
  }

  claim are_placements(after, listed, modules[..position + 1])

  prove every index in 0..listed.size {
    is_placement(after[index], listed[index], modules[..position + 1])
  } by {
    placement_with_one_more(before[index], listed[index], modules, position)
  }
}

proof fn placement_with_one_more(
  before: Placement,
  listed: Module,
  modules: [Module],
  position: Size,
) {
  require position < modules.size, is_placement(before, listed, modules[..position])

  module = modules[position]
  after = if listed.id != module.id {
    before
  } else {
    before.after_finding(position, module == listed)
  }

  claim is_placement(after, listed, modules[..position + 1])

  prove modules[..position + 1][position] == module
  prove every at in 0..position { modules[..position + 1][at] == modules[..position][at] }
}
