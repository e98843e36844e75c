// Latches, and the guards that go by them.
//
// A latch is what a mapper remembers of a module from one transfer to the next. It's kept in the
// plan, so that `compile` can set its memory aside. A module has a latch even if it has no guard,
// since a replacement may give it one.

part of plan

// The three cases about a trip all give a recognized module the status `timed_out`.
pub type Latch =
  | unacknowledged
  // A beginning has reported the trip that it's in.
  | trip_reported
  // An end found a trip that no beginning had reported, so the next beginning has to.
  | trip_unreported
  // The last transfer reported a trip that's now over, and no other has to.
  | trip_over
  // Its acknowledgment takes effect when the next cycle begins.
  | pending
  | acknowledged

// What a transfer does to a module's latch. `position` is none if it doesn't recognize the module.
// `is_next_latch` and `latch_at` give this rule for claims, and are written apart so that one slip
// can't change both.
inline fn next_latch(
  latch: Latch,
  bus: Bus,
  position: Size?,
  last_history: History?,
  is_beginning: Bool,
) -> Latch {
  if position is some(at) {
    has_stayed = last_history is some(history) and bus.has_stayed(at, history)
    next_latch_if_recognized(latch, bus.timer(at) == :tripped, has_stayed, is_beginning)
  } else if latch == :trip_reported
      and last_history is some(history)
      and bus.is_continuation_of(history) {
    // It may be recognized again before its trip is over, which mustn't be reported twice.
    :trip_reported
  } else {
    :unacknowledged
  }
}

table next_latch_if_recognized(
  latch: Latch,
  is_tripped: Bool,
  has_stayed: Bool,
  is_beginning: Bool,
) -> Latch {
  _                | true  | _    | true  => :trip_reported
  :trip_reported   | true  | true | false => :trip_over
  _                | true  | _    | false => :trip_unreported
  :trip_unreported | false | true | true  => :trip_over
  :pending         | false | true | false => :pending
  :pending         | false | true | true  => :acknowledged
  :acknowledged    | false | true | _     => :acknowledged
  _                | false | _    | _     => :unacknowledged
}

fn Plan.latch(self, id: ModuleId) -> Latch {
  claim result == @latch_of(id)

  if @indexes.get(id) is some(index) { @latches[index] } else { :unacknowledged }
}

// Takes account of what a transfer finds on the bus. `last_history` is the bus's history as the
// last transfer left it, or none before the first.
internal inline fn Plan.update_latches(
  edit self,
  bus: Bus,
  last_history: History?,
  is_beginning: Bool,
) {
  claim @has_next_latches(old self, bus, last_history, is_beginning)
  claim never panics

  if bus.watchdog != :tripped and (@is_blank or (@is_settled and last_history == bus.history)) {
    return
  }

  @update_each_latch(bus, last_history, is_beginning)
}

fn Plan.update_each_latch(edit self, bus: Bus, last_history: History?, is_beginning: Bool) {
  claim @has_next_latches(old self, bus, last_history, is_beginning)
  claim never panics

  @unsettle()
  for index in 0..@latches.size {
    invariant every i in 0..index { @latches[i] != :acknowledged or @placements[i] is :at(_) }
    invariant if @linked_modules == bus.modules {
      every i in 0..index {
        is_next_latch(
          @layout,
          bus,
          last_history,
          is_beginning,
          @layout.modules[i].id,
          (old @latches)[i],
          @latches[i],
        )
      }
    }

    position = @position_on(bus, index)
    @latches[index] = next_latch(@latches[index], bus, position, last_history, is_beginning)
  }

  @is_blank = @latches.all(latch => latch == :unacknowledged)
  @is_settled = @latches.all(latch => latch is :unacknowledged | :acknowledged)
}

// Takes over from the plan that ran before this one.
internal fn Plan.inherit_latches(edit self, earlier: Plan) {
  claim every module in @layout.modules { @latch_of(module.id) == earlier.latch_of(module.id) }
  claim never panics

  if @is_blank and earlier.is_blank { return }

  @unsettle()
  for index in 0..@latches.size { @latches[index] = earlier.latch(@layout.modules[index].id) }
}

// Makes the next transfer look at each latch.
inline fn Plan.unsettle(edit self) {
  @is_blank = false
  @is_settled = false
}

// Guards. A guarded module that's recognized waits in its safe states until it's acknowledged.

inline fn Plan.is_waiting(self, index: Size) -> Bool {
  proved require index < @layout.modules.size

  @is_guarded[index] and @latches[index] != :acknowledged and @placements[index] is :at(_)
}

fn Plan.is_any_waiting(self) -> Bool {
  claim result or every position, module in @linked_modules {
    not (is_recognized_at(@layout, @linked_modules, module.id, position) and @held().has(module.id))
  }

  if @layout.guarded.is_empty() { return false }
  for index in 0..@layout.modules.size {
    if @is_waiting(index) { return true }
  }

  false
}

fn Plan.hold_waiting_modules(self, edit bus: Bus) {
  claim if @linked_modules == bus.modules {
    every at, module in bus.modules {
      every bit in 0..module.output_bits {
        bus.output_at(at, bit)
          == if is_recognized_at(@layout, @linked_modules, module.id, at)
              and @held().has(module.id) {
                bus.safe_at(at, bit)
              } else {
                (old bus).output_at(at, bit)
              }
      }
    }
  }

  claim never panics

  for index in 0..@layout.modules.size {
    invariant if @linked_modules == bus.modules {
      every at, module in bus.modules {
        every bit in 0..module.output_bits {
          bus.output_at(at, bit)
            == if is_recognized_at(@layout, @linked_modules, module.id, at)
                and @held().has(module.id)
                and @layout.modules[..index].has(module) {
                  bus.safe_at(at, bit)
                } else {
                  (old bus).output_at(at, bit)
                }
        }
      }
    }

    if @is_waiting(index) and @position_on(bus, index) is some(position) {
      bus.take_safe_states(position)
    }
  }
}

internal fn Plan.acknowledge(edit self, id: ModuleId) -> Size {
  claim result == if (old self).status(id) == :waiting { 1 } else { 0 }
  claim every other: ModuleId {
    @latch_of(other)
      == if other == id and result == 1 { :pending } else { (old self).latch_of(other) }
  }

  claim never panics

  @acknowledge_at(@indexes.get(id) else return 0)
}

internal fn Plan.acknowledge_all(edit self) -> Size {
  claim result == @layout.modules.count(module => (old self).status(module.id) == :waiting)
  claim every id: ModuleId {
    @latch_of(id)
      == if (old self).status(id) == :waiting { :pending } else { (old self).latch_of(id) }
  }

  claim never panics

  var count: Size = 0
  for index in 0..@latches.size {
    invariant count
      == @layout.modules[..index].count(module => (old self).status(module.id) == :waiting)
    invariant count <= index and @latches.size == old @latches.size
    invariant every i, latch in @latches {
      latch
        == if i < index and (old self).status_at(i) == :waiting {
          :pending
        } else {
          (old @latches)[i]
        }
    }

    count += @acknowledge_at(index)
  }

  count
}

fn Plan.acknowledge_at(edit self, index: Size) -> Size {
  proved require index < @latches.size

  if @status_at(index) != :waiting { return 0 }
  @unsettle()
  @latches[index] = :pending
  1
}

// The claims are written in terms of these definitions, which are never compiled.

internal spec fn Plan.latch_of(self, id: ModuleId) -> Latch {
  if @indexes.get(id) is some(index) { @latches[index] } else { :unacknowledged }
}

// The guarded modules that wait if they're recognized.
internal spec fn Plan.held(self) -> [ModuleId] {
  claim every id: ModuleId {
    result.has(id) == (@layout.guarded.has(id) and @latch_of(id) != :acknowledged)
  }

  @layout.guarded.filter(id => @latch_of(id) != :acknowledged)
}

spec fn Plan.has_next_latches(
  self,
  earlier: Plan,
  bus: Bus,
  last_history: History?,
  is_beginning: Bool,
) -> Bool {
  @linked_modules != bus.modules or every id: ModuleId {
    is_next_latch(@layout, bus, last_history, is_beginning, id, earlier.latch_of(id), @latch_of(id))
  }
}
