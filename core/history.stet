// How a mapper notices what has happened to the bus since its last transfer.
//
// The bus's `Fingerprint` notices that the list of modules is different: their ids, sizes or order.
// That only says when to rebuild the steps. It misses a module that was pulled and put back, and
// another bus with the same modules, though both have to interrupt a guarded module. So a mapper
// also keeps the `History` that its last transfer left, and compares the bus with that.
//
// One module is interrupted by:
// - `plug_numbers`, which notice that it has been plugged in since, even into its old place.
//
// Every module is interrupted by any of these:
// - `number` notices a bus with another number. Only this is sure to tell two buses apart, since
//   they may have had the same past.
// - `origin` notices a bus that was made with another list of modules.
// - `plug_count` notices a bus that has had fewer modules plugged in.
// - `stamp` notices that another mapper has ended a cycle on this bus. It also notices another bus,
//   unless the two have the same stamp, or neither has one.

part of bus

// Tells a bus from others, which may be exactly like it.
pub type BusNumber = u32

pub data History {
  number: BusNumber,
  // The hash of the modules that the bus was made with.
  origin: [u8; 32],
  // It's none until a cycle has ended on the bus.
  stamp: Stamp? = none,
  // How many modules have been plugged in since it was made.
  plug_count: Size = 0,
}

// What a mapper leaves on a bus when it ends a cycle. `ends` is higher each time, for that mapper
// and for that bus. `acknowledgments` is how many the mapper had accepted by then. So two mappers
// that run in step on different buses leave the same stamp, unless those counts differ at their
// last ends. The counts wrap, since it would take centuries for a stamp to come around again.
pub data Stamp { ends: u64 = 0, acknowledgments: u64 = 0 }

pub fn Stamp.count_acknowledgments(edit self, count: Size) {
  @acknowledgments = @acknowledgments +% u64(count)
}

// The number that the bus was made with.
pub fn Bus.number(self) -> BusNumber { @history.number }

// Advances a mapper's stamp, and leaves it on the bus.
internal fn Bus.take_stamp(edit self, edit stamp: Stamp) {
  if @history.stamp is some(last) { stamp.ends = max(stamp.ends, last.ends) }
  stamp.ends = stamp.ends +% 1
  @history.stamp = stamp
}

// Whether this seems to be the bus that had this history, with no cycle ended on it since.
// `continues` says the same for claims, and is written apart so that one slip can't change both.
internal fn Bus.is_continuation_of(self, earlier: History) -> Bool {
  claim result == @continues(earlier)

  earlier.plug_count <= @history.plug_count
    and earlier.number == @history.number
    and earlier.stamp == @history.stamp
    and earlier.origin == @history.origin
}

// Whether the module at a position has been here since a transfer saw this history. It hasn't if
// that was another bus, and it may not have if another mapper has left its stamp since.
internal fn Bus.has_stayed(self, position: Size, earlier: History) -> Bool {
  require position < @modules.size
  claim result == @has_stayed_at(position, earlier)

  @plug_numbers[position] <= earlier.plug_count and @is_continuation_of(earlier)
}

// The claims are written in terms of these definitions, which are never compiled.

// The bus has this history, but for any modules that have been plugged in since.
internal spec fn Bus.continues(self, earlier: History) -> Bool {
  earlier.plug_count <= @history.plug_count
    and History { ..earlier, plug_count: @history.plug_count } == @history
}

// The module at a position was already plugged in when the bus had this history, and no cycle has
// ended on the bus since.
internal spec fn Bus.has_stayed_at(self, position: Int, earlier: History) -> Bool {
  @plug_numbers.get(position) is some(plug_number)
    and plug_number <= earlier.plug_count
    and @continues(earlier)
}

pub spec fn Bus.has_history_of(self, other: Bus) -> Bool {
  @history == other.history and @plug_numbers == other.plug_numbers
}
