// A simulated bus of modules. This file makes one, and plugs and unplugs its modules.
//
// frames.stet has the modules' bits, and watchdog.stet their timers and safe states. A mapper
// notices a change by the bus's fingerprint and its history, and history.stet says what each one
// notices.

part frames, history, watchdog

import ./bits { Width, bit_at }
import ./fingerprint { Fingerprint, hash_of }
import ./memory { set_aside }
import ./transfer { Transfer }

// The number that's set on a module, like a station address. It doesn't depend on its position.
pub type ModuleId = u32

pub data Module { id: ModuleId, input_bits: Size = 0, output_bits: Size = 0 }

pub type Bus {
  // In their order along the bus. An index into this list is a module's position.
  pub readonly modules: List<Module>,
  internal readonly offsets: List<Offsets>,
  internal readonly fingerprint: Fingerprint,
  internal readonly input_frame: List<u64>,
  internal readonly output_frame: List<u64>,
  // What the output frame becomes when the modules take their safe states.
  internal readonly safe_frame: List<u64>,
  // Timers all start together, with one limit. So this one stands for the timer of each module that
  // `is_watched`, and the others have none.
  internal readonly watchdog: Timer = :stopped,
  internal readonly is_watched: List<Bool>,
  internal readonly history: History,
  // For each module, the `plug_count` just after it was plugged in, or 0 if it came with the bus.
  internal readonly plug_numbers: List<Size>,
  // A release proves the claims below of a caller's constant. With a proof-only field, it goes by
  // the calls that made the constant. Without one it goes by the value, and can't check the hash.
  is_known_by_its_calls: ProofOnly<Bool> = proof_only(true),
}
  claim @fingerprint.hash == hash_of(@modules)
  claim @fingerprint.input_words == @input_frame.size
    and @fingerprint.output_words == @output_frame.size
  claim @safe_frame.size == @output_frame.size
  claim @offsets.size == @modules.size and @is_watched.size == @modules.size
  claim @plug_numbers.size == @modules.size
    and every plug_number in @plug_numbers { plug_number <= @history.plug_count }
  claim every at, offsets in @offsets {
    offsets.input == input_start(@modules, at) and offsets.output == output_start(@modules, at)
  }
  // Each module's bits are inside the frames, and come before the next one's.
  claim every at, module in @modules {
    @offsets[at].input + module.input_bits <= @input_frame.size * 64
      and @offsets[at].output + module.output_bits <= @output_frame.size * 64
  }
  claim every later in 0..@modules.size {
    every at in 0..later {
      @offsets[at].input + @modules[at].input_bits <= @offsets[later].input
        and @offsets[at].output + @modules[at].output_bits <= @offsets[later].output
    }
  }
  claim every pub method { @number() == (old self).number() }

// Returns a bus with these modules in this order, and all of their bits off. As in a real cabinet,
// nothing stops two modules from having the same id. Give each bus its own number, since a mapper
// may mistake those that share one for each other.
pub fn Bus.new(take modules: List<Module>, number: BusNumber = 0) -> Bus {
  claim result.modules == modules and result.number() == number
  claim every at in 0..modules.size { result.is_off(at) and not result.is_watched[at] }
  claim result.history.stamp is none

  var offsets = List<Offsets>(), end = Offsets { input: 0, output: 0 }
  for position, module in modules {
    // Each module starts where the last one ended.
    invariant end.input == input_start(modules, position)
      and end.output == output_start(modules, position)

    invariant every at in 0..position {
      offsets[at].input + modules[at].input_bits <= end.input
        and offsets[at].output + modules[at].output_bits <= end.output
    }

    offsets.push(end)
    end.input += module.input_bits
    end.output += module.output_bits
  }

  (input_frame, output_frame) = (bits.zeros(end.input), bits.zeros(end.output))
  fingerprint = Fingerprint.new(modules, input_frame.size, output_frame.size)
  Bus {
    offsets,
    fingerprint,
    input_frame,
    output_frame,
    safe_frame: bits.zeros(end.output),
    is_watched: set_aside(modules.size, false),
    history: History { number, origin: fingerprint.hash },
    plug_numbers: set_aside(modules.size, 0),
    modules,
  }
}

// Returns the position of the first module that has this id.
pub fn Bus.find(self, id: ModuleId) -> Size? { @modules.find_where(module => module.id == id) }

// Inserts a module with all of its bits off, and no timer. The other modules keep theirs.
pub fn Bus.plug(edit self, position: Size, module: Module) {
  require position <= @modules.size
  claim @modules == (old @modules)[..position] + [module] + (old @modules)[position..]
  claim @is_off(position) and @timer_at(position) == :stopped
  claim every from in 0..old @modules.size {
    @has_bits_of(if from < position { from } else { from + 1 }, old self, from)
  }

  claim every from in 0..old @modules.size {
    @has_state_of(if from < position { from } else { from + 1 }, old self, from)
  }

  claim @history == History { ..old @history, plug_count: @plug_numbers[position] }
    and @plug_numbers[position] > (old @history).plug_count

  var next = @rebuilt_with(@modules[..position] + [module] + @modules[position..])
  for from in 0..@modules.size {
    next.copy_module(self, from, if from < position { from } else { from + 1 })
  }

  next.history.plug_count += 1
  next.plug_numbers[position] = next.history.plug_count
  self = next
}

// Removes a module and returns it. The other modules keep their bits and timers.
pub fn Bus.unplug(edit self, position: Size) -> ignorable Module {
  require position < @modules.size
  claim result == (old @modules)[position] and @modules == (old @modules).without(position)
  claim every to in 0..@modules.size {
    @has_bits_of(to, old self, if to < position { to } else { to + 1 })
  }

  claim every to in 0..@modules.size {
    @has_state_of(to, old self, if to < position { to } else { to + 1 })
  }

  claim @history == old @history

  module = @modules[position]
  var next = @rebuilt_with(@modules[..position] + @modules[position + 1..])
  for to in 0..next.modules.size {
    next.copy_module(self, if to < position { to } else { to + 1 }, to)
  }

  self = next
  module
}

// Returns a bus with other modules, which carries on from this one's watchdog and history.
fn Bus.rebuilt_with(self, take modules: List<Module>) -> Bus {
  claim result.modules == modules and result.watchdog == @watchdog and result.history == @history
  claim every at in 0..modules.size { result.is_off(at) and not result.is_watched[at] }

  Bus { ..Bus.new(modules), watchdog: @watchdog, history: @history }
}

fn Bus.copy_module(edit self, source: Bus, from_position: Size, to_position: Size) {
  proved require from_position < source.modules.size,
    @modules.get(to_position) == source.modules[from_position]
  proved require source.history.plug_count <= @history.plug_count, source.watchdog == @watchdog
  claim @modules == old @modules and @has_bits_of(to_position, source, from_position)
  claim every at in 0..@modules.size { at == to_position or @has_bits_of(at, old self, at) }
  claim @has_state_of(to_position, source, from_position)
  claim every at in 0..@modules.size { at == to_position or @has_state_of(at, old self, at) }

  module = source.modules[from_position]
  from = source.offsets[from_position]
  to = @offsets[to_position]
  bits.copy_range(source.input_frame, from.input, edit @input_frame, to.input, module.input_bits)
  bits.copy_range(
    source.output_frame,
    from.output,
    edit @output_frame,
    to.output,
    module.output_bits,
  )

  @plug_numbers[to_position] = source.plug_numbers[from_position]
  @is_watched[to_position] = source.is_watched[from_position]

  // Between cycles, only a timer can bring the safe states into use.
  if source.is_watched[from_position] {
    bits.copy_range(source.safe_frame, from.output, edit @safe_frame, to.output, module.output_bits)
  }
}

// For claims: the module at a position has the timer of one on another bus, with the safe states
// that go with it, and was plugged in when that one was.
pub spec fn Bus.has_state_of(self, position: Int, other: Bus, other_position: Int) -> Bool {
  @modules.get(position) is some(module)
    and @plug_numbers.get(position) == other.plug_numbers.get(other_position)
    and @timer_at(position) == other.timer_at(other_position)
    and (@timer_at(position) == :stopped or every bit in 0..module.output_bits {
      @safe_at(position, bit) == other.safe_at(other_position, bit)
    })
}
