// What a mapper remembers of each module from one transfer to the next. It's kept in the plan, so
// that `compile` can set its memory aside. A module has a latch even if it has no guard, since a
// replacement may give it one.

part of plan

pub type Latch =
  | unacknowledged
  // The last transfer found it tripped.
  | timed_out
  // Its acknowledgment takes effect when the next cycle begins.
  | pending
  | acknowledged

// What a transfer does to the latch of a module that it recognizes.
table next_latch(latch: Latch, is_tripped: Bool, has_stayed: Bool, is_beginning: Bool) -> Latch {
  _                             | true  | _     | _     => :timed_out
  _                             | false | false | _     => :unacknowledged
  :unacknowledged or :timed_out | false | true  | _     => :unacknowledged
  :pending                      | false | true  | false => :pending
  :pending                      | false | true  | true  => :acknowledged
  :acknowledged                 | false | true  | _     => :acknowledged
}

internal fn Plan.latch(self, id: ModuleId) -> Latch {
  if @indexes.get(id) is some(index) { @latches[index] } else { :unacknowledged }
}

// Takes account of what a transfer finds on the bus. `seen` is what the last one saw, if any.
internal inline fn Plan.update_latches(edit self, bus: Bus, seen: History?, is_beginning: Bool) {
  if bus.watchdog != :tripped and (@is_blank or (@is_settled and seen == bus.history)) { return }

  @update_each_latch(bus, seen, is_beginning)
}

fn Plan.update_each_latch(edit self, bus: Bus, seen: History?, is_beginning: Bool) {
  @unsettle()
  for index in 0..@latches.size {
    @latches[index] = if @position_on(bus, index) is some(position) {
      has_stayed = seen is some(history) and bus.has_stayed(position, history)
      next_latch(@latches[index], bus.timer(position) == :tripped, has_stayed, is_beginning)
    } else {
      :unacknowledged
    }
  }

  @is_blank = @latches.all(latch => latch == :unacknowledged)
  @is_settled = @latches.all(latch => latch is :unacknowledged | :acknowledged)
}

// Takes over from the plan that ran before this one.
internal fn Plan.inherit_latches(edit self, earlier: Plan) {
  if @is_blank and earlier.is_blank { return }

  @unsettle()
  for index in 0..@latches.size { @latches[index] = earlier.latch(@layout.modules[index].id) }
}

internal fn Plan.acknowledge(edit self, id: ModuleId) -> Size {
  @acknowledge_at(@indexes.get(id) else return 0)
}

internal fn Plan.acknowledge_all(edit self) -> Size {
  var count: Size = 0
  for index in 0..@latches.size { count += @acknowledge_at(index) }
  count
}

fn Plan.acknowledge_at(edit self, index: Size) -> Size {
  proved require index < @latches.size

  if @status_at(index) != :waiting { return 0 }
  @unsettle()
  @latches[index] = :pending
  1
}

// Makes the next transfer look at each latch.
inline fn Plan.unsettle(edit self) {
  @is_blank = false
  @is_settled = false
}
