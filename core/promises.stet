// What a cycle has to do, in terms of a layout and the modules on a bus. The mapper's claims are
// written in these terms. Nothing here is compiled, and nothing here knows of steps.

import ./bus { Module, ModuleId }
import ./layout { Layout }
import ./plan { Status }

// No other module on the bus has the id of the one at this position.
pub spec fn is_alone(modules: [Module], position: Int) -> Bool {
  0 <= position < modules.size and every other in 0..modules.size {
    other == position or modules[other].id != modules[position].id
  }
}

// Whether this is the right status for an id, when these modules are on the bus.
pub spec fn is_status(layout: Layout, modules: [Module], id: ModuleId, status: Status?) -> Bool {
  if status is some(known) {
    any listed in layout.modules { listed.id == id and is_status_of(listed, modules, known) }
  } else {
    every listed in layout.modules { listed.id != id }
  }
}

pub spec fn is_status_of(listed: Module, modules: [Module], status: Status) -> Bool {
  match status {
    :missing => every module in modules { module.id != listed.id }
    :present => any at, module in modules { module == listed and is_alone(modules, at) }
    :mismatched => any at, module in modules {
      module.id == listed.id and module != listed and is_alone(modules, at)
    }
    :duplicated => any at, module in modules {
      module.id == listed.id and not is_alone(modules, at)
    }
  }
}
