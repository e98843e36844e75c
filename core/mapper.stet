// Runs a plan in every cycle, and changes plans only between cycles.

import ./bits
import ./bus { Bus, History, Module, ModuleId, Stamp }
import ./fingerprint { is_hash_collision }
import ./forces { Forces }
import ./image { Image, Shape }
import ./layout { Layout }
import ./plan { Latch, Plan, Status }
import ./promises {
  drives_outputs, fits_latch, holds_outputs, is_next_latch, is_status, restarts_timers,
  shows_inputs,
}

pub type Mapper {
  active: Plan,
  // The next plan if `has_staged` is true. Otherwise it's the previous one, which is kept until the
  // next `stage` so that no cycle has to free it.
  spare: Plan? = none,
  pub readonly has_staged: Bool = false,
  pub readonly is_in_cycle: Bool = false,
  // A 1 for each input address that the active plan supplies, if `is_marked` is true. It's kept
  // here so that nothing is allocated for a replacement's shape, which may be any size.
  valid_inputs: List<u64>,
  is_marked: Bool = false,
  // The bus's history as the last transfer left it, or none before the first.
  last_history: History? = none,
  stamp: Stamp = Stamp {},
  forces: Forces,
  // Room for a copy of the image's words, in which a transfer can force outputs.
  scratch: List<u64>,
}
  claim @valid_inputs.size == @active.layout.shape.input_words
  claim @forces.shape == @active.layout.shape
  claim @scratch.size * 64 == @active.layout.shape.bit_count()
  claim if @is_marked { @active.has_valid_inputs(@valid_inputs) }
  claim if @has_staged {
    @spare is some(staged) and staged.layout.shape == @active.layout.shape
  }
  // Only the start of a cycle changes the layout.
  claim every pub method except [begin_cycle] { @layout() == (old self).layout() }
  // Only a transfer changes what the mapper knows of the bus, or whether a cycle is under way.
  claim every pub method except [begin_cycle, end_cycle] {
    @seen_modules() == (old self).seen_modules()
      and @is_in_cycle == old @is_in_cycle
      and @last_history == old @last_history
  }
  // Apart from a transfer, only acknowledging changes a latch.
  claim every pub method except [begin_cycle, end_cycle, acknowledge, acknowledge_all] {
    identical(@active, old @active)
  }
  // Only forcing and releasing change a force.
  claim every pub method except [force, release, release_all] { identical(@forces, old @forces) }

// What each address of the image is forced to, or none.
pub spec fn Mapper.forced_values(self) -> [Bool?] { @forces.by_address }

// The modules that the steps were last built for.
pub spec fn Mapper.seen_modules(self) -> [Module] { @active.seen_modules() }

// The steps were built for other modules, whose list has the same SHA-256 as this bus's. It's the
// one exception to the claims about a cycle.
pub spec fn Mapper.is_fooled_by(self, bus: Bus) -> Bool {
  is_hash_collision(@seen_modules(), bus.modules)
}

internal spec fn Mapper.latch(self, id: ModuleId) -> Latch { @active.latch_of(id) }

// A module's acknowledgment has been accepted, and no transfer has seen an interruption since.
pub spec fn Mapper.has_acknowledgment(self, id: ModuleId) -> Bool {
  @latch(id) is :pending | :acknowledged
}

// The guarded modules that aren't acknowledged, and so wait if they're recognized.
pub spec fn Mapper.held(self) -> [ModuleId] { @active.held() }

pub spec fn Mapper.accepts(self, id: ModuleId) -> Bool {
  @last_history is not none and @active.status(id) == :waiting
}

// This mapper is an earlier one after a transfer on this bus, as far as its latches go.
pub spec fn Mapper.has_next_latches(self, earlier: Mapper, bus: Bus, is_beginning: Bool) -> Bool {
  every id: ModuleId {
    is_next_latch(
      @layout(),
      bus,
      earlier.last_history,
      is_beginning,
      id,
      earlier.latch(id),
      @latch(id),
    )
  }
}

// A replacement can't resize the image, since programs rely on its addresses.
pub data WrongShape { running: Shape, offered: Shape }

pub WrongShape is Shown {
  fn text(self) -> Text {
    "the new layout's image has {describe(@offered)}, but the running one has {describe(@running)}"
  }
}

fn describe(shape: Shape) -> Text {
  "{shape.input_words} input and {shape.output_words} output words"
}

pub fn Mapper.new(take plan: Plan) -> Mapper {
  claim result.layout() == plan.layout and result.next_layout() == plan.layout
  claim not result.is_in_cycle and result.last_history is none
  claim every value in result.forced_values() { value is none }

  shape = plan.layout.shape
  Mapper {
    valid_inputs: bits.zeros(shape.first_output()),
    forces: Forces.new(shape),
    scratch: bits.zeros(shape.bit_count()),
    active: plan,
  }
}

// The layout of the current cycle, or between cycles, of the last one.
pub fn Mapper.layout(self) -> read Layout { @active.layout }

// The layout that the next cycle will use.
pub fn Mapper.next_layout(self) -> read Layout {
  if @has_staged and @spare is some(staged) { staged.layout } else { @active.layout }
}

// The shape of the images that this mapper works with.
pub fn Mapper.shape(self) -> Shape { @active.layout.shape }

// Has a plan take over when the next cycle begins, in place of any other that's waiting. It's safe
// to call in the middle of a cycle.
pub fn Mapper.stage(edit self, take plan: Plan) fails WrongShape {
  claim fails == ((old plan).layout.shape != (old self).shape())
  claim if succeeds { @next_layout() == (old plan).layout } else { identical(self, old self) }
  claim never panics

  if plan.layout.shape != @shape() {
    fail WrongShape { running: @shape(), offered: plan.layout.shape }
  }

  @spare = plan
  @has_staged = true
}

// Starts a cycle by changing to the staged plan, if there is one, and reading the modules' inputs
// into the image. If the last cycle wasn't ended, it's abandoned, and sends nothing.
pub fn Mapper.begin_cycle(edit self, bus: Bus, edit image: Image) {
  require image.shape == @shape()
  claim @layout() == (old self).next_layout() and @next_layout() == @layout()
  claim @is_fooled_by(bus) or shows_inputs(@layout(), @forced_values(), bus, image)
  claim image.has_outputs_of(old image)
  claim @is_fooled_by(bus) or @has_next_latches(old self, bus, true)
  claim @last_history == bus.history
  claim @is_in_cycle
  claim @is_fooled_by(bus) or @seen_modules() == bus.modules
  claim never panics
  claim never allocates
  claim never frees
  claim terminates

  if @has_staged {
    edit staged = @spare else panic("a staged plan is in the spare")
    staged.inherit_latches(@active)
    swap(edit @active, edit staged)
    @has_staged = false
    @is_marked = false
  }

  @relink_if_changed(bus)
  @active.update_latches(bus, @last_history, is_beginning: true)
  @active.read_inputs(bus, @valid_inputs, @forces, edit image)
  @last_history = bus.history
  @is_in_cycle = true
}

// Ends the cycle by sending the image's outputs to the modules, wherever they are by now. One
// that's waiting gets its safe states instead. Every other output on the bus is turned off, and the
// timers start again.
pub fn Mapper.end_cycle(edit self, image: Image, edit bus: Bus) {
  require @is_in_cycle, image.shape == @shape()
  claim @next_layout() == (old self).next_layout()
  claim @is_fooled_by(bus)
    or drives_outputs((old self).layout(), @forced_values(), @held(), image, bus)
  claim @is_fooled_by(bus) or holds_outputs((old self).layout(), @held(), old bus, bus)
  claim @is_fooled_by(bus) or restarts_timers((old self).layout(), bus)
  claim @is_fooled_by(bus) or @has_next_latches(old self, old bus, false)
  claim @last_history == bus.history and bus.history.stamp is not none
  claim bus.differs_only_in_outputs(old bus) and bus.number() == (old bus).number()
  claim old @is_in_cycle and not @is_in_cycle
  claim @is_fooled_by(bus) or @seen_modules() == bus.modules
  claim never panics
  claim never allocates
  claim never frees
  claim terminates

  @relink_if_changed(bus)
  @active.update_latches(bus, @last_history, is_beginning: false)
  @active.write_outputs(image, @forces, edit @scratch, edit bus)
  @active.restart_timers(edit bus)
  bus.take_stamp(edit @stamp)
  @last_history = bus.history
  @is_in_cycle = false
}

// Brings the steps and the valid inputs up to date, if the plan or the bus has changed.
inline fn Mapper.relink_if_changed(edit self, bus: Bus) {
  // A steady cycle's speed depends on this, and its bits wouldn't show the difference.
  claim if old @is_marked and (old @active).is_linked_to(bus) {
    Plan.mark_valid_inputs never called
  }

  if @is_marked and @active.is_linked_to(bus) { return }

  @is_marked = false
  @active.link(bus)
  @active.mark_valid_inputs(edit @valid_inputs)
  @is_marked = true
}

// Lets a module that's waiting run from the beginning of the next cycle, unless it has been
// interrupted again by then. Returns 1 if it's accepted, and 0 if the module isn't waiting.
pub fn Mapper.acknowledge(edit self, id: ModuleId) -> ignorable Size {
  claim result == if (old self).accepts(id) { 1 } else { 0 }
  claim every other: ModuleId {
    @latch(other) == if other == id and result == 1 { :pending } else { (old self).latch(other) }
  }

  claim @next_layout() == (old self).next_layout()
  claim never panics
  claim never allocates
  claim never frees
  claim terminates

  // A status that only `plan.link` gave can't be checked for interruptions since.
  if @last_history is none { return 0 }
  count = @active.acknowledge(id)
  @stamp.count_acknowledgments(count)
  count
}

// Acknowledges every module, as a reset button would, and returns how many were accepted.
pub fn Mapper.acknowledge_all(edit self) -> ignorable Size {
  claim result == @layout().modules.count(module => (old self).accepts(module.id))
  claim every id: ModuleId {
    @latch(id) == if (old self).accepts(id) { :pending } else { (old self).latch(id) }
  }

  claim @next_layout() == (old self).next_layout()
  claim never panics
  claim never allocates
  claim never frees
  claim terminates

  if @last_history is none { return 0 }
  count = @active.acknowledge_all()
  @stamp.count_acknowledgments(count)
  count
}

// Forces an address on or off, until it's released or forced again. A forced input shows its value
// from the next beginning of a cycle, but only while a module supplies it. A forced output is sent
// from the next end, in place of what the program wrote, but not in place of a safe state.
pub fn Mapper.force(edit self, address: Size, is_on: Bool) {
  require address < @shape().bit_count()
  claim @forced_values() == (old self).forced_values().with_item_at(address, is_on)
  claim identical(self, Mapper { ..old self, forces: @forces })
  claim never panics
  claim never allocates
  claim never frees
  claim terminates

  @forces.force(address, is_on)
}

// Ends the force on an address, if it has one.
pub fn Mapper.release(edit self, address: Size) {
  require address < @shape().bit_count()
  claim @forced_values() == (old self).forced_values().with_item_at(address, none)
  claim identical(self, Mapper { ..old self, forces: @forces })
  claim never panics
  claim never allocates
  claim never frees
  claim terminates

  @forces.release(address)
}

pub fn Mapper.release_all(edit self) {
  claim every value in @forced_values() { value is none }
  claim identical(self, Mapper { ..old self, forces: @forces })
  claim never panics
  claim never allocates
  claim never frees
  claim terminates

  @forces.release_all()
}

// Returns what an address is forced to, or none if it isn't forced.
pub fn Mapper.forced_value(self, address: Size) -> Bool? {
  require address < @shape().bit_count()
  claim result == @forced_values()[address]
  claim never panics

  @forces.get(address)
}

// The number of addresses that are forced, whether or not a module stands behind them.
pub fn Mapper.forced_count(self) -> Size {
  claim result == @forced_values().count(value => value is not none)

  @forces.count
}

// Says what the last transfer found of a module, or returns none if the layout doesn't list it. A
// trip that only an end has found is also reported by the next beginning.
pub fn Mapper.status(self, id: ModuleId) -> Status? {
  claim is_status(@layout(), @seen_modules(), id, result)
  claim fits_latch(result, @latch(id), @held().has(id))
  claim never panics

  @active.status(id)
}

// The number of copies and masked moves that a cycle runs, on the bus as it was last seen.
pub fn Mapper.step_count(self) -> Size { @active.step_count() }

// Those steps, one on each line, for a person to read.
pub fn Mapper.listing(self) -> Text { @active.listing() }
