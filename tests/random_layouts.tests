// Draws layouts at random, in the shape of the model's image.

import imagemap { Assignment, Layout, Module, SafeState }
import random { Rng }
import ./model { bit_count, first_output, shape }

pub const catalog: List<Module> = [
  Module { id: 0, input_bits: 8, output_bits: 8 },
  Module { id: 7, input_bits: 3 },
  Module { id: 3, output_bits: 61 },
  Module { id: 5, input_bits: 64, output_bits: 64 },
  Module { id: 0xffff_ffff, input_bits: 200, output_bits: 260 },
]

// These have the id of another module, or one that no layout lists.
pub const misfits: List<Module> = [
  Module { id: 0, input_bits: 8, output_bits: 9 },
  Module { id: 4, input_bits: 13, output_bits: 13 },
  Module { id: 0x105, input_bits: 64, output_bits: 64 },
]

pub fn pick<T: Copy>(edit rng: Rng, items: [T]) -> T { rng.choice(items) else panic("no items") }

// Returns a number from 1 to `most`, and favors both ends.
pub fn any_width(edit rng: Rng, most: Int) -> Int {
  pick(edit rng, [1, 1 + rng.below(min(most, 8)), 1 + rng.below(most), most])
}

fn any_gap(edit rng: Rng) -> Int {
  if rng.chance(0.7) { 0 } else { rng.below(20) }
}

fn any_plain_layout(edit rng: Rng) -> Layout {
  var layout = Layout { shape, modules: rng.sample(catalog, 3 + rng.below(3)) }
  var address = any_gap(edit rng)
  while address < first_output {
    module = pick(edit rng, layout.modules.filter(m => m.input_bits > 0))
    width = any_width(edit rng, min(module.input_bits, first_output - address))
    bit = rng.below(module.input_bits - width + 1)
    layout.inputs.push(Assignment { address, module: module.id, bit, width })
    address += width + any_gap(edit rng)
  }

  for module in copy layout.modules {
    var bit = any_gap(edit rng)
    while bit < module.output_bits {
      width = any_width(edit rng, min(module.output_bits - bit, bit_count - first_output))
      source = rng.between(first_output, bit_count - width)
      layout.outputs.push(Assignment { address: source, module: module.id, bit, width })
      bit += width + any_gap(edit rng)
    }
  }

  rng.shuffle(edit layout.inputs)
  rng.shuffle(edit layout.outputs)
  layout
}

// Gives a layout safe states, and perhaps a time limit and some guards.
fn protect(edit rng: Rng, edit layout: Layout) {
  for edit a in layout.outputs { a.safe_state = pick(edit rng, SafeState.all) }
  if rng.chance(0.7) {
    layout.time_limit_ms = pick(edit rng, [1, 5, 10, u64.max_value()])
  }

  layout.guarded = rng.sample(layout.modules, rng.below(layout.modules.size + 1)).map(m => m.id)
}

// `protection` is the chance that it asks for any.
pub fn any_valid_layout(edit rng: Rng, protection: F64) -> Layout {
  var layout = any_plain_layout(edit rng)
  if rng.chance(protection) { protect(edit rng, edit layout) }
  layout
}

// Makes a small slip, which may or may not spoil the assignments.
fn disturb(edit rng: Rng, edit assignments: List<Assignment>) {
  if assignments.is_empty() { return }
  edit assignment = assignments[rng.below(assignments.size)]
  match rng.below(5) {
    0 => assignment.address += 1
    1 => assignment.bit += 1
    2 => assignment.width += 1
    3 => assignment.safe_state = pick(edit rng, SafeState.all)
    else => assignment.module = pick(edit rng, catalog + misfits).id
  }
}

// Returns a layout that may have to be refused.
pub fn any_layout(edit rng: Rng, protection: F64) -> Layout {
  var layout = any_valid_layout(edit rng, protection)
  if rng.chance(0.3) { disturb(edit rng, edit layout.inputs) }
  if rng.chance(0.3) { disturb(edit rng, edit layout.outputs) }
  layout
}
