// A layout says which module bits stand behind which addresses. This module decides whether one is
// safe to run.

import ./bus { Module, ModuleId, SafeState }
import ./image { Shape }

// Ties `width` addresses, starting with `address`, to as many bits of a module, starting with
// `bit`.
pub data Assignment {
  address: Size,
  module: ModuleId,
  bit: Size = 0,
  width: BitCount = 1,
  // Only an output can have another.
  safe_state: SafeState = :off,
}

pub type BitCount = Size where it >= 1

// The order of each list doesn't matter, since modules are found on the bus by their ids.
pub data Layout {
  shape: Shape,
  modules: List<Module>,
  inputs: List<Assignment> = [],
  outputs: List<Assignment> = [],
  // If no cycle ends for this long, the modules' outputs take their safe states.
  time_limit_ms: u64? = none,
  // These modules hold their safe states until they're acknowledged.
  guarded: List<ModuleId> = [],
}

pub type Direction = input | output

// Why a layout can't be used.
pub type Refusal =
  | duplicate_module(ModuleId)
  | unknown_module(Direction, Assignment)
  | outside_module(Direction, Assignment)
  | outside_image(Direction, Assignment)
  | input_fed_twice(Assignment, Assignment)
  | output_driven_twice(Assignment, Assignment)
  | input_with_safe_state(Assignment)
  | zero_time_limit
  | unknown_guarded_module(ModuleId)

pub Refusal is Shown {
  fn text(self) -> Text {
    match self {
      :duplicate_module(id) => "module {id} is listed twice"
      :unknown_module(direction, a) =>
        "{describe(direction, a)} names module {a.module}, which the layout doesn't list"
      :outside_module(direction, a) =>
        "{describe(direction, a)} goes past the {direction.name}s of module {a.module}"
      :outside_image(direction, a) =>
        "{describe(direction, a)} doesn't fit in the image's {direction.name}s"
      :input_fed_twice(a, b) => {
        address = max(a.address, b.address)
        "address {address} is fed by both {source(a, address)} and {source(b, address)}"
      }
      :output_driven_twice(a, b) => {
        bit = max(a.bit, b.bit)
        drivers = "address {a.address + bit - a.bit} and address {b.address + bit - b.bit}"
        "output {bit} of module {a.module} is driven by both {drivers}"
      }
      :input_with_safe_state(a) => "{describe(:input, a)} has a safe state, which only outputs can"
      :zero_time_limit => "the time limit is 0 ms, which no cycle could meet"
      :unknown_guarded_module(id) => "module {id} is guarded, but the layout doesn't list it"
    }
  }
}

fn describe(direction: Direction, assignment: Assignment) -> Text {
  "the {direction.name} assignment at address {assignment.address}"
}

fn source(assignment: Assignment, address: Size) -> Text {
  "input {assignment.bit + address - assignment.address} of module {assignment.module}"
}

// Fails if the layout can't be used. Otherwise returns it with its assignments sorted by the bits
// that they write.
pub fn check(layout: Layout) -> Layout fails Refusal {
  claim succeeds == is_sound(layout)
  claim if succeeds { is_reordering(result, layout) }
  claim if succeeds {
    are_in_address_order(result.inputs) and are_in_bit_order(result.outputs)
  }

  modules = modules_by_id(layout.modules)
  for assignment in layout.inputs { check_assignment(layout.shape, modules, :input, assignment) }
  for assignment in layout.outputs { check_assignment(layout.shape, modules, :output, assignment) }
  prove every a in layout.inputs { is_input_of(layout, a) and a.safe_state == :off }
  prove every a in layout.outputs { is_output_of(layout, a) }

  if layout.time_limit_ms == 0 { fail :zero_time_limit }
  for id in layout.guarded {
    if not modules.has(id) { fail :unknown_guarded_module(id) }
  }

  Layout { ..layout, inputs: sorted_inputs(layout.inputs), outputs: sorted_outputs(layout.outputs) }
}

fn modules_by_id(modules: [Module]) -> Map<ModuleId, Module> fails Refusal {
  claim succeeds == has_distinct_ids(modules)
  claim if succeeds {
    every module in modules { result.get(module.id) == module }
  }

  claim if succeeds {
    every id, module in result { module.id == id and modules.has(module) }
  }

  var by_id = Map<ModuleId, Module>()
  for at, module in modules {
    invariant every id, _ in by_id {
      any i in 0..at { modules[i].id == id }
    }

    if by_id.has(module.id) { fail :duplicate_module(module.id) }
    by_id[module.id] = module
  }

  by_id
}

fn check_assignment(
  shape: Shape,
  modules: Map<ModuleId, Module>,
  direction: Direction,
  assignment: Assignment,
) fails Refusal {
  module = modules.get(assignment.module) else fail :unknown_module(direction, assignment)
  (module_bits, area_start, area_end) = match direction {
    :input => (module.input_bits, 0, shape.first_output())
    :output => (module.output_bits, shape.first_output(), shape.bit_count())
  }

  if assignment.bit + assignment.width > module_bits { fail :outside_module(direction, assignment) }
  if assignment.address < area_start or assignment.address + assignment.width > area_end {
    fail :outside_image(direction, assignment)
  }

  if direction == :input and assignment.safe_state != :off {
    fail :input_with_safe_state(assignment)
  }
}

// Once ranges are sorted by their starts, any overlap shows up between two neighbors.
fn sorted_inputs(inputs: [Assignment]) -> List<Assignment> fails Refusal {
  claim succeeds == feeds_each_address_once(inputs)
  claim if succeeds {
    is_permutation(result, inputs) and are_in_address_order(result)
  }

  sorted = inputs.sorted_by(assignment => assignment.address)
  for i in 1..sorted.size {
    (a, b) = (sorted[i - 1], sorted[i])
    if b.address < a.address + a.width { fail :input_fed_twice(a, b) }
  }

  sorted
}

fn sorted_outputs(outputs: [Assignment]) -> List<Assignment> fails Refusal {
  claim succeeds == drives_each_bit_once(outputs)
  claim if succeeds { is_permutation(result, outputs) and are_in_bit_order(result) }

  sorted = outputs.sorted_by(assignment => (assignment.module, assignment.bit))
  for i in 1..sorted.size {
    (a, b) = (sorted[i - 1], sorted[i])
    if a.module == b.module and b.bit < a.bit + a.width { fail :output_driven_twice(a, b) }
  }

  sorted
}

// The claims are written in terms of these definitions, which are never compiled.

pub spec fn is_sound(layout: Layout) -> Bool {
  has_distinct_ids(layout.modules)
    and (every a in layout.inputs { is_input_of(layout, a) and a.safe_state == :off })
    and (every a in layout.outputs { is_output_of(layout, a) })
    and feeds_each_address_once(layout.inputs)
    and drives_each_bit_once(layout.outputs)
    and layout.time_limit_ms != 0
    and every id in layout.guarded {
      any module in layout.modules { module.id == id }
    }
}

pub spec fn has_distinct_ids(modules: [Module]) -> Bool {
  every j in 0..modules.size {
    every i in 0..j { modules[i].id != modules[j].id }
  }
}

pub spec fn is_input_of(layout: Layout, a: Assignment) -> Bool {
  a.address + a.width <= layout.shape.input_words * 64 and any module in layout.modules {
    module.id == a.module and a.bit + a.width <= module.input_bits
  }
}

pub spec fn is_output_of(layout: Layout, a: Assignment) -> Bool {
  a.address >= layout.shape.input_words * 64
    and a.address + a.width <= (layout.shape.input_words + layout.shape.output_words) * 64
    and any module in layout.modules {
      module.id == a.module and a.bit + a.width <= module.output_bits
    }
}

pub spec fn feeds_each_address_once(inputs: [Assignment]) -> Bool {
  every j in 0..inputs.size {
    every i in 0..j { not share_an_address(inputs[i], inputs[j]) }
  }
}

pub spec fn drives_each_bit_once(outputs: [Assignment]) -> Bool {
  every j in 0..outputs.size {
    every i in 0..j { not share_a_module_bit(outputs[i], outputs[j]) }
  }
}

pub spec fn are_in_address_order(inputs: [Assignment]) -> Bool {
  every j in 0..inputs.size {
    every i in 0..j { inputs[i].address + inputs[i].width <= inputs[j].address }
  }
}

pub spec fn are_in_bit_order(outputs: [Assignment]) -> Bool {
  every j in 0..outputs.size {
    every i in 0..j {
      outputs[i].module < outputs[j].module
        or (outputs[i].module == outputs[j].module
          and outputs[i].bit + outputs[i].width <= outputs[j].bit)
    }
  }
}

pub spec fn share_an_address(a: Assignment, b: Assignment) -> Bool {
  a.address < b.address + b.width and b.address < a.address + a.width
}

pub spec fn share_a_module_bit(a: Assignment, b: Assignment) -> Bool {
  a.module == b.module and a.bit < b.bit + b.width and b.bit < a.bit + a.width
}

pub spec fn is_reordering(a: Layout, b: Layout) -> Bool {
  a.shape == b.shape
    and a.modules == b.modules
    and a.time_limit_ms == b.time_limit_ms
    and a.guarded == b.guarded
    and is_permutation(a.inputs, b.inputs)
    and is_permutation(a.outputs, b.outputs)
}
