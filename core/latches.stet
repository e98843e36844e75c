// What a mapper remembers of each module from one transfer to the next. It's kept in the plan, so
// that `compile` can set its memory aside.

part of plan

pub type Latch =
  | unacknowledged
  // The last transfer found it tripped.
  | timed_out

// Takes account of what a transfer finds on the bus.
internal inline fn Plan.update_latches(edit self, bus: Bus) {
  if @is_blank and bus.watchdog != :tripped { return }

  @is_blank = false
  for index in 0..@latches.size {
    is_tripped = @position_on(bus, index) is some(position) and bus.timer(position) == :tripped
    @latches[index] = if is_tripped { :timed_out } else { :unacknowledged }
  }

  @is_blank = @latches.all(latch => latch == :unacknowledged)
}
