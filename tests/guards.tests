import imagemap { Assignment, Bus, Layout, ModuleId, Status }
import ./cabinet { Rig, layout, relays, sensors, without_relays }

const guarded = Layout { ..layout, guarded: [2] }

test "a guarded module waits in its safe states, and the image is as it would be without a guard" {
  var rig = Rig.new(guarded)
  rig.bus.set_inputs(1, 0, 2, 0b10)
  rig.cycle()
  expect rig.mapper.status(2) == :waiting and rig.outputs(2) == "01000"
  expect rig.mapper.status(3) == :present and rig.outputs(3) == "10"
  expect rig.image.get_field(8, 2) == 0b10 and rig.image.get_field(64, 4) == 0b0101
}

test "a module that gains a guard keeps what it had, and one that loses its guard runs" {
  var rig = Rig.new(layout)
  rig.cycle()
  rig.stage(guarded)
  expect rig.mapper.status(2) == :present
  rig.image.set_field(66, 2, 0b10)
  rig.cycle()
  expect rig.mapper.status(2) == :waiting and rig.outputs(2) == "01100"

  rig.stage(layout)
  rig.cycle()
  expect rig.mapper.status(2) == :present and rig.outputs(2) == "10010"
}

test "a guard needs no time limit" {
  var rig = Rig.new(Layout { ..guarded, time_limit_ms: none })
  rig.cycle()
  rig.bus.pass_time(u64.max_value())
  expect rig.outputs(2) == "01000" and rig.outputs(3) == "10"
}

fn shows(rig: Rig, id: ModuleId) -> (Status?, Text) { (rig.mapper.status(id), rig.outputs(id)) }

// The relays have been acknowledged, and are running.
fn started() -> Rig {
  var rig = Rig.new(guarded)
  expect rig.mapper.acknowledge(2) == 0
  rig.cycle()
  expect shows(rig, 2) == (:waiting, "01000") and rig.image.get(8) is not none
  expect shows(rig, 3) == (:present, "10")

  rig.begin()
  expect rig.mapper.acknowledge(2) == 1
  rig.end()
  expect shows(rig, 2) == (:waiting, "01000")
  rig.cycle()
  expect shows(rig, 2) == (:present, "10100")
  rig
}

test "an acknowledgment takes effect when the next cycle begins" { _ = started() }

test "a module that's pulled and pushed back waits, and an earlier acknowledgment is void" {
  var rig = started()
  rig.reseat(2)
  expect rig.outputs(2) == "00000"
  rig.cycle()
  expect shows(rig, 2) == (:waiting, "01000") and rig.outputs(3) == "10"

  expect rig.mapper.acknowledge(2) == 1
  rig.reseat(2)
  for _ in 0..2 {
    rig.cycle()
    expect shows(rig, 2) == (:waiting, "01000")
  }

  expect rig.mapper.acknowledge_all() == 1
  rig.cycle()
  expect rig.outputs(2) == "10100"
}

test "after a hang, a guarded module is timed out, and then waits" {
  var rig = started()
  rig.bus.pass_time(60)
  rig.begin()
  rig.bus.pass_time(39)
  expect rig.outputs(2) == "10100" and rig.outputs(3) == "10"
  rig.bus.pass_time(1)
  expect rig.outputs(2) == "01100" and rig.outputs(3) == "01"
  rig.end()
  expect shows(rig, 2) == (:timed_out, "01100") and shows(rig, 3) == (:timed_out, "10")
  expect rig.mapper.acknowledge_all() == 0

  rig.cycle()
  expect shows(rig, 2) == (:waiting, "01100") and rig.mapper.status(3) == :present
  expect rig.mapper.acknowledge(2) == 1
  rig.cycle()
  expect rig.outputs(2) == "10100"
}

test "a neighbor's move interrupts nothing, and a module with no guard restarts by itself" {
  var rig = started()
  rig.pull(1)
  rig.cycle()
  expect shows(rig, 2) == (:present, "10100")
  rig.bus.plug(2, sensors)
  rig.cycle()
  expect shows(rig, 2) == (:present, "10100")

  rig.reseat(3)
  rig.cycle()
  expect shows(rig, 3) == (:present, "10") and shows(rig, 2) == (:present, "10100")
}

test "a twin interrupts a module" {
  var rig = started()
  rig.bus.plug(3, relays)
  rig.cycle()
  expect shows(rig, 2) == (:duplicated, "00000") and rig.outputs_at(3) == "00000"
  expect rig.mapper.acknowledge(2) == 0
  rig.bus.unplug(3)
  rig.cycle()
  expect shows(rig, 2) == (:waiting, "01000")
}

test "a staged layout's limit and safe states don't count until its first cycle ends" {
  var rig = started()
  outputs = layout.outputs.map(a => Assignment { ..a, safe_state: :off })
  rig.stage(Layout { ..guarded, outputs, time_limit_ms: 500 })
  rig.begin()
  rig.bus.pass_time(100)
  expect rig.outputs(2) == "01100" and rig.outputs(3) == "01"
  rig.end()
  expect rig.outputs(2) == "00000" and rig.outputs(3) == "10"
  rig.bus.pass_time(499)
  expect rig.outputs(3) == "10"
  rig.bus.pass_time(1)
  expect rig.outputs(3) == "00"
}

test "a replacement interrupts only the modules that it doesn't recognize" {
  var rig = started()
  rig.stage(Layout { ..layout, guarded: [2, 3] })
  rig.cycle()
  expect shows(rig, 2) == (:present, "10100") and shows(rig, 3) == (:waiting, "01")

  rig.stage(without_relays)
  rig.cycle()
  expect rig.outputs(2) == "00000" and rig.outputs(3) == "10"
  rig.stage(guarded)
  rig.cycle()
  expect shows(rig, 2) == (:waiting, "01000")
}

test "nothing trips with no limit, and every module of a new bus has just been plugged in" {
  var rig = started()
  rig.stage(Layout { ..guarded, time_limit_ms: none })
  rig.cycle()
  for _ in 0..2 { rig.bus.pass_time(u64.max_value()) }
  expect rig.outputs(2) == "10100" and rig.outputs(3) == "10"

  rig.bus = Bus.new(layout.modules)
  rig.cycle()
  expect shows(rig, 2) == (:waiting, "01000") and shows(rig, 3) == (:present, "10")
}
