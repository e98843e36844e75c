// Gives the bus a layout's safe states and time limit, for its watchdog and for modules that wait.

part of plan

// Gives each recognized module the layout's safe states and time limit, and takes away the others'
// timers. It has to follow `write_outputs`, since `keep` stands for what was written.
internal fn Plan.restart_timers(self, edit bus: Bus) {
  claim if @seen_modules() == bus.modules { restarts_timers(@layout, bus) }
  claim never panics

  limit_ms = @layout.time_limit_ms else return bus.stop_watchdog()
  @load_safe_states(edit bus)
  bus.start_watchdog(limit_ms)
  bus.unwatch_all()
  for index in 0..@layout.modules.size {
    invariant if @linked_modules == bus.modules {
      every at, module in bus.modules {
        bus.is_watched[at]
          == (is_recognized_at(@layout, @linked_modules, module.id, at)
            and @layout.modules[..index].has(module))
      }
    }

    if @position_on(bus, index) is some(position) { bus.watch(position) }
  }
}

fn Plan.load_safe_states(self, edit bus: Bus) {
  claim if @linked_modules == bus.modules { gives_safe_states(@layout, bus) }
  claim never panics

  bus.clear_safe_states()
  for index, (start, end) in @output_ranges {
    invariant if @linked_modules == bus.modules { has_safe_states_up_to(@layout, bus, index) }

    position = @position_on(bus, index) else continue
    add_safe_states(edit bus, position, @layout.outputs, start, end)
  }
}

// Gives the module at a position the safe states of its assignments, from `start` to `end`.
inline fn add_safe_states(
  edit bus: Bus,
  position: Size,
  outputs: [Assignment],
  start: Size,
  end: Size,
) {
  proved require position < bus.modules.size,
    start <= end <= outputs.size,
    are_in_bit_order(outputs)
  proved require every i in start..end {
    outputs[i].module == outputs[start].module
      and outputs[i].bit + outputs[i].width <= bus.modules[position].output_bits
  }

  claim if every bit in 0..bus.modules[position].output_bits {
    not (old bus).safe_at(position, bit)
  } {
    adds_safe_states(old bus, bus, position, outputs, start, end)
  }

  claim never panics

  for i in start..end {
    invariant if every bit in 0..bus.modules[position].output_bits {
      not (old bus).safe_at(position, bit)
    } {
      adds_safe_states(old bus, bus, position, outputs, start, i)
    }

    a = outputs[i]
    bus.set_safe_state(position, a.bit, a.width, a.safe_state)
  }
}
