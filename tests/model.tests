// A model of the package that looks up one bit at a time. It keeps its own copy of every bit, and
// knows nothing of words or frames. It shares no code with the package, so that one slip can't
// change both. random_runs.tests compares the two.

import imagemap { Layout, Module, SafeState, Shape, Status }

pub const shape = Shape { input_words: 5, output_words: 4 }
pub const first_output = 320
pub const bit_count = 576

// How far a device has come since it was last interrupted.
pub type Progress = interrupted | shown_waiting | accepted | acknowledged

pub data Device {
  module: Module,
  inputs: List<Bool>,
  outputs: List<Bool>,
  safe_states: List<SafeState> = [],
  limit_ms: u64? = none,
  elapsed_ms: i128 = 0,
  is_tripped: Bool = false,
  // A beginning has reported the trip that it's in.
  is_reported: Bool = false,
  // The last transfer was an end, and found a trip that no beginning had reported.
  is_owed_report: Bool = false,
  progress: Progress = :interrupted,
}

pub fn Device.new(module: Module) -> Device {
  Device {
    module,
    inputs: List.filled(module.input_bits, false),
    outputs: List.filled(module.output_bits, false),
  }
}

fn Device.take_safe_states(edit self) {
  for bit in 0..@outputs.size {
    if @safe_states[bit] != :keep { @outputs[bit] = @safe_states[bit] == :on }
  }
}

pub data Model {
  running: Layout,
  next: Layout,
  devices: List<Device>,
  image: List<Bool?>,
  // What the last transfer found.
  statuses: Map<u32, Status>,
  forces: Map<Int, Bool> = Map(),
}

// It has no devices yet, and has made no transfer.
pub fn Model.new(layout: Layout) -> Model {
  Model {
    running: layout,
    next: layout,
    devices: [],
    image: List.filled_by(bit_count, address => if address < first_output { none } else { false }),
    statuses: Map.of(layout.modules, module => (module.id, Status.missing)),
  }
}

fn Model.find(self, listed: Module) -> Status {
  match @devices.filter(device => device.module.id == listed.id) {
    [] => :missing
    [only] if only.module != listed => :mismatched
    [only] if only.is_tripped or only.is_owed_report => :timed_out
    [only] => if @waits(only) { :waiting } else { :present }
    else => :duplicated
  }
}

fn Model.recognizes(self, module: Module) -> Bool {
  @running.modules.has(module) and @devices.count(other => other.module.id == module.id) == 1
}

fn Model.waits(self, device: Device) -> Bool {
  @running.guarded.has(device.module.id) and device.progress != :acknowledged
}

fn Model.look_at_devices(edit self) {
  @statuses = Map.of(@running.modules, module => (module.id, @find(module)))
  for at in 0..@devices.size {
    module = @devices[at].module
    if not @recognizes(module) {
      @devices[at].progress = :interrupted
    } else if @statuses[module.id] == :waiting and @devices[at].progress == :interrupted {
      @devices[at].progress = :shown_waiting
    }
  }
}

pub fn Model.begin_cycle(edit self) {
  @running = @next
  for edit device in @devices {
    if device.progress == :accepted { device.progress = :acknowledged }
  }

  @look_at_devices()
  for edit device in @devices {
    // A mapper has no room to remember a module that its layout doesn't list.
    status = @statuses.get(device.module.id)
    device.is_reported =
      device.is_tripped and (status == :timed_out or (device.is_reported and status is not none))
    device.is_owed_report = false
  }

  for address in 0..first_output { @image[address] = none }
  for a in @running.inputs {
    for device in @devices {
      if device.module.id != a.module or not @recognizes(device.module) { continue }
      for i in 0..a.width {
        @image[a.address + i] = @forces.get(a.address + i) else device.inputs[a.bit + i]
      }
    }
  }
}

pub fn Model.end_cycle(edit self) {
  @look_at_devices()
  for at in 0..@devices.size {
    module = @devices[at].module
    var outputs = List.filled(module.output_bits, false)
    var safe_states = List.filled(module.output_bits, SafeState.off)
    for a in @running.outputs {
      if module.id != a.module or not @recognizes(module) { continue }
      for i in 0..a.width {
        outputs[a.bit + i] = @forces.get(a.address + i) else (@image[a.address + i] == true)
        safe_states[a.bit + i] = a.safe_state
      }
    }

    limit_ms = if @recognizes(module) { @running.time_limit_ms } else { none }
    var device = Device { ..@devices[at], safe_states, limit_ms, elapsed_ms: 0 }
    device.is_owed_report = @recognizes(module) and device.is_tripped and not device.is_reported
    device.is_tripped = false
    device.is_reported = false
    if @waits(device) { device.take_safe_states() } else { device.outputs = outputs }
    @devices[at] = device
  }
}

// The next transfer is on a bus with another number, whose devices are just like these.
pub fn Model.change_buses(edit self) {
  for edit device in @devices {
    device.progress = :interrupted
    device.is_reported = false
    device.is_owed_report = false
  }
}

pub fn Model.pass_time(edit self, milliseconds: u64) {
  for edit device in @devices {
    device.elapsed_ms += milliseconds
    if device.limit_ms is some(limit) and device.elapsed_ms >= limit {
      device.take_safe_states()
      device.is_tripped = true
      device.progress = :interrupted
    }
  }
}

pub fn Model.acknowledge(edit self, id: u32) -> Int {
  if @statuses.get(id) != :waiting { return 0 }
  for edit device in @devices {
    if device.module.id == id and device.progress == :shown_waiting { device.progress = :accepted }
  }

  1
}

pub fn is_allowed(layout: Layout) -> Bool {
  if Set.of(layout.modules.map(module => module.id)).size < layout.modules.size { return false }
  if layout.time_limit_ms == 0 or layout.inputs.any(a => a.safe_state != :off) { return false }
  if not Set.of(layout.modules.map(m => m.id)).has_all(Set.of(layout.guarded)) { return false }
  var fed = Set<Int>(), driven = Set<(u32, Int)>()
  for a in layout.inputs {
    module = layout.modules.first_where(m => m.id == a.module) else return false
    for i in 0..a.width {
      if a.bit + i >= module.input_bits or a.address + i >= first_output { return false }
      if not fed.add(a.address + i) { return false }
    }
  }

  for a in layout.outputs {
    module = layout.modules.first_where(m => m.id == a.module) else return false
    for i in 0..a.width {
      if a.bit + i >= module.output_bits { return false }
      if not (first_output <= a.address + i < bit_count) { return false }
      if not driven.add((a.module, a.bit + i)) { return false }
    }
  }

  true
}
