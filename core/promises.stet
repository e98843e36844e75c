// What a cycle has to do, in terms of a layout and the modules on a bus. The mapper's claims are
// written in these terms. Nothing here is compiled, and nothing here knows of steps.

import ./bits { bit_at }
import ./bus { Bus, History, Module, ModuleId, safe_value }
import ./forces { force_at }
import ./image { Image }
import ./layout { Layout }
import ./plan { Latch, Status }

// Each address shows its forced value, or else the module input that the layout gives it, if that
// module is recognized. Every other input address is invalid, and is 0 in the image's words, even
// if it's forced.
pub spec fn shows_inputs(layout: Layout, forces: [Bool?], bus: Bus, image: Image) -> Bool {
  (every a in layout.inputs {
    every position in 0..bus.modules.size {
      if is_recognized_at(layout, bus.modules, a.module, position) {
        every address in a.address..a.address + a.width {
          image.value_at(address)
            == (force_at(forces, address) else bus.input_at(position, a.bit + address - a.address))
        }
      }
    }
  })
    and every address in 0..layout.shape.input_words * 64 {
      is_supplied(layout, bus.modules, address)
        or (image.value_at(address) is none and not bit_at(image.words, address))
    }
}

// The layout gives this address an input of a module that's recognized.
pub spec fn is_supplied(layout: Layout, modules: [Module], address: Int) -> Bool {
  any a in layout.inputs {
    a.address <= address < a.address + a.width
      and any position in 0..modules.size { is_recognized_at(layout, modules, a.module, position) }
  }
}

// Each output of a recognized module follows the address that the layout gives it, or that
// address's force, unless the module is held. Every output on the bus that has no address is off.
pub spec fn drives_outputs(
  layout: Layout,
  forces: [Bool?],
  held: [ModuleId],
  image: Image,
  bus: Bus,
) -> Bool {
  (every a in layout.outputs {
    every position in 0..bus.modules.size {
      if is_recognized_at(layout, bus.modules, a.module, position) and not held.has(a.module) {
        every bit in a.bit..a.bit + a.width {
          value_to_send(forces, image, a.address + bit - a.bit) == bus.output_at(position, bit)
        }
      }
    }
  })
    and every position, module in bus.modules {
      every bit in 0..module.output_bits {
        is_driven(layout, bus.modules, position, bit) or not bus.output_at(position, bit)
      }
    }
}

pub spec fn value_to_send(forces: [Bool?], image: Image, address: Int) -> Bool? {
  force_at(forces, address) else image.value_at(address)
}

// Each assigned output of a recognized module that's held has taken its safe state.
pub spec fn holds_outputs(layout: Layout, held: [ModuleId], before: Bus, after: Bus) -> Bool {
  every a in layout.outputs {
    every position in 0..after.modules.size {
      if is_recognized_at(layout, after.modules, a.module, position) and held.has(a.module) {
        every bit in a.bit..a.bit + a.width {
          after.output_at(position, bit)
            == safe_value(a.safe_state, before.output_at(position, bit))
        }
      }
    }
  }
}

// If the layout has a time limit, each recognized module has all of it left, and has the layout's
// safe states. No other module has a timer.
pub spec fn restarts_timers(layout: Layout, bus: Bus) -> Bool {
  (layout.time_limit_ms is none or gives_safe_states(layout, bus))
    and every position, module in bus.modules {
      bus.timer_at(position)
        == if layout.time_limit_ms is some(limit)
            and is_recognized_at(layout, bus.modules, module.id, position) {
              :running(limit)
            } else {
              :stopped
            }
    }
}

// Each output's safe state is the one that the layout gives it, or else is off.
pub spec fn gives_safe_states(layout: Layout, bus: Bus) -> Bool {
  (every a in layout.outputs {
    every position in 0..bus.modules.size {
      if is_recognized_at(layout, bus.modules, a.module, position) {
        every bit in a.bit..a.bit + a.width {
          bus.safe_at(position, bit) == safe_value(a.safe_state, bus.output_at(position, bit))
        }
      }
    }
  })
    and every position, module in bus.modules {
      every bit in 0..module.output_bits {
        is_driven(layout, bus.modules, position, bit) or not bus.safe_at(position, bit)
      }
    }
}

// What a transfer makes of a module's latch. It's lost if the transfer doesn't recognize the
// module, or if that has tripped or been plugged in since the last transfer, which left
// `last_history`. But while a trip lasts, the latch may still say that a beginning has reported it.
pub spec fn is_next_latch(
  layout: Layout,
  bus: Bus,
  last_history: History?,
  is_beginning: Bool,
  id: ModuleId,
  before: Latch,
  after: Latch,
) -> Bool {
  is_same_trip =
    before == :trip_reported and last_history is some(history) and bus.continues(history)
  (after == :unacknowledged
      or (after == :trip_reported and is_same_trip)
      or any position in 0..bus.modules.size {
        is_recognized_at(layout, bus.modules, id, position)
      })
    and every position in 0..bus.modules.size {
      if is_recognized_at(layout, bus.modules, id, position) {
        after == latch_at(bus, position, last_history, is_beginning, before)
      }
    }
}

pub spec fn latch_at(
  bus: Bus,
  position: Int,
  last_history: History?,
  is_beginning: Bool,
  before: Latch,
) -> Latch {
  has_stayed = last_history is some(history) and bus.has_stayed_at(position, history)
  if bus.timer_at(position) == :tripped {
    if is_beginning { return :trip_reported }
    if before == :trip_reported and has_stayed { :trip_over } else { :trip_unreported }
  } else if before == :trip_unreported and has_stayed and is_beginning {
    :trip_over
  } else if is_timed_out(before) or not has_stayed {
    :unacknowledged
  } else if before == :pending and is_beginning {
    :acknowledged
  } else {
    before
  }
}

spec fn is_timed_out(latch: Latch) -> Bool {
  latch is :trip_reported | :trip_unreported | :trip_over
}

// The module at this position is recognized, and the layout gives this output of it an address.
pub spec fn is_driven(layout: Layout, modules: [Module], position: Int, bit: Int) -> Bool {
  any a in layout.outputs {
    a.bit <= bit < a.bit + a.width and is_recognized_at(layout, modules, a.module, position)
  }
}

// The module at this position is the only one with this id, and has the sizes that the layout
// lists.
pub spec fn is_recognized_at(
  layout: Layout,
  modules: [Module],
  id: ModuleId,
  position: Int,
) -> Bool {
  is_alone(modules, position)
    and modules[position].id == id
    and layout.modules.has(modules[position])
}

// No other module on the bus has the id of the one at this position.
pub spec fn is_alone(modules: [Module], position: Int) -> Bool {
  0 <= position < modules.size and every other in 0..modules.size {
    other == position or modules[other].id != modules[position].id
  }
}

// Whether this is the right status for an id, when these modules are on the bus.
pub spec fn is_status(layout: Layout, modules: [Module], id: ModuleId, status: Status?) -> Bool {
  if status is some(known) {
    any listed in layout.modules { listed.id == id and is_status_of(listed, modules, known) }
  } else {
    every listed in layout.modules { listed.id != id }
  }
}

// Which of a recognized module's statuses is the right one.
pub spec fn fits_latch(status: Status?, latch: Latch, is_held: Bool) -> Bool {
  match status {
    some(:timed_out) => is_timed_out(latch)
    some(:waiting) => not is_timed_out(latch) and is_held
    some(:present) => not is_timed_out(latch) and not is_held
    else => true
  }
}

pub spec fn is_status_of(listed: Module, modules: [Module], status: Status) -> Bool {
  match status {
    :missing => every module in modules { module.id != listed.id }
    :present | :waiting | :timed_out => any at, module in modules {
      module == listed and is_alone(modules, at)
    }
    :mismatched => any at, module in modules {
      module.id == listed.id and module != listed and is_alone(modules, at)
    }
    :duplicated => any at, module in modules {
      module.id == listed.id and not is_alone(modules, at)
    }
  }
}
