// The modules' timers, and the safe states that their outputs take when those run out. A mapper
// sets both as it ends a cycle, and from then on they need no help from it.

part of bus

// What an output does when it can't follow the program. `keep` leaves it as it is on the module.
pub type SafeState = off | on | keep

// A timer that's running has this many milliseconds left.
pub type Timer = stopped | running(u64) | tripped

// Lets time pass. If a module's timer reaches its limit, its outputs take their safe states.
pub fn Bus.pass_time(edit self, milliseconds: u64) {
  claim @differs_only_in_outputs(old self) and @has_history_of(old self)
  claim @safe_frame == old @safe_frame
  claim every at in 0..@modules.size {
    match (old self).timer_at(at) {
      :running(left) if milliseconds < left =>
        @timer_at(at) is :running(rest) and rest == left - milliseconds
      :running(_) => @timer_at(at) == :tripped
      :stopped | :tripped => @timer_at(at) == (old self).timer_at(at)
    }
  }

  // Just the modules that trip take their safe states.
  claim every at, module in @modules {
    every bit in 0..module.output_bits {
      @output_at(at, bit)
        == if (old self).timer_at(at) is :running(left) and milliseconds >= left {
          (old self).safe_at(at, bit)
        } else {
          (old self).output_at(at, bit)
        }
    }
  }

  claim never panics
  claim never allocates
  claim never frees
  claim terminates

  :running(left) = @watchdog else return
  if milliseconds < left {
    @watchdog = :running(left - milliseconds)
    return
  }

  @watchdog = :tripped
  for position in 0..@modules.size {
    invariant every at, module in @modules {
      every bit in 0..module.output_bits {
        @output_at(at, bit)
          == if at < position and @is_watched[at] {
            @safe_at(at, bit)
          } else {
            (old self).output_at(at, bit)
          }
      }
    }

    if @is_watched[position] { @take_safe_states(position) }
  }
}

internal fn Bus.timer(self, position: Size) -> Timer {
  require position < @modules.size
  claim result == @timer_at(position)

  if @is_watched[position] { @watchdog } else { :stopped }
}

// Takes away every module's timer, even one that has tripped.
internal fn Bus.stop_watchdog(edit self) { @watchdog = :stopped }

// Gives each module that's watched a timer with all of this limit left.
internal fn Bus.start_watchdog(edit self, limit_ms: u64) { @watchdog = :running(limit_ms) }

internal fn Bus.unwatch_all(edit self) { @is_watched.fill(false) }

internal fn Bus.watch(edit self, position: Size) {
  proved require position < @modules.size

  @is_watched[position] = true
}

// Makes every output's safe state off.
internal fn Bus.clear_safe_states(edit self) { @safe_frame.fill(0) }

// Gives a safe state to some outputs whose safe state was off. `keep` stands for the values that
// they have now, so it has to be given again when they change.
internal fn Bus.set_safe_state(
  edit self,
  position: Size,
  bit: Size,
  width: Size,
  state: SafeState,
) {
  proved require position < @modules.size, bit + width <= @modules[position].output_bits
  claim every at, module in @modules {
    every n in 0..module.output_bits {
      @safe_at(at, n)
        == if at == position and bit <= n < bit + width and state != :off {
          safe_value(state, @output_at(at, n))
        } else {
          (old self).safe_at(at, n)
        }
    }
  }

  claim never panics

  start = @offsets[position].output + bit
  match state {
    :off => {}
    :on => bits.set_range(edit @safe_frame, start, width)
    :keep => bits.copy_range(@output_frame, start, edit @safe_frame, start, width)
  }
}

internal fn Bus.take_safe_states(edit self, position: Size) {
  proved require position < @modules.size
  claim every at, module in @modules {
    every bit in 0..module.output_bits {
      @output_at(at, bit)
        == if at == position { @safe_at(at, bit) } else { (old self).output_at(at, bit) }
    }
  }

  claim never panics

  start = @offsets[position].output
  bits.copy_range(@safe_frame, start, edit @output_frame, start, @modules[position].output_bits)
}

// The claims are written in terms of these definitions, which are never compiled.

internal spec fn Bus.timer_at(self, position: Int) -> Timer {
  if @is_watched.get(position) == true { @watchdog } else { :stopped }
}

// Whether an output will be on once its module has taken its safe states.
pub spec fn Bus.safe_at(self, position: Int, bit: Int) -> Bool {
  bit_at(@safe_frame, output_start(@modules, position) + bit)
}

// What a safe state makes of an output.
pub spec fn safe_value(state: SafeState, is_on: Bool) -> Bool {
  state == :on or (state == :keep and is_on)
}
