// Guarded modules, what interrupts them, and acknowledgments.

import imagemap { Assignment, Bus, Layout, Mapper, Plan }
import sim
import tasks
import ./motor_cabinet { guarded_motor, motor, started_motor }
import ./relay_cabinet {
  beacons, guarded_relays, relay_layout, relay_program, relays, sensors, started_relays,
  without_relays,
}
import ./rig { Rig }

test "a guarded module waits in its safe states, and the image is as it would be without a guard" {
  var rig = Rig.new(guarded_relays, relay_program)
  rig.bus.set_inputs(1, 0, 2, 0b10)
  rig.cycle()
  expect rig.mapper.status(relays.id) == :waiting and rig.outputs(relays.id) == "01000"
  expect rig.mapper.status(beacons.id) == :present and rig.outputs(beacons.id) == "10"
  expect rig.image.get_field(8, 2) == 0b10 and rig.image.get_field(64, 4) == 0b0101
}

test "a module that gains a guard keeps what it had, and one that loses its guard runs" {
  var rig = Rig.new(relay_layout, relay_program)
  rig.cycle()
  rig.stage(guarded_relays)
  expect rig.mapper.status(relays.id) == :present
  rig.image.set_field(66, 2, 0b10)
  rig.cycle()
  expect rig.mapper.status(relays.id) == :waiting and rig.outputs(relays.id) == "01100"

  rig.stage(relay_layout)
  rig.cycle()
  expect rig.mapper.status(relays.id) == :present and rig.outputs(relays.id) == "10010"
}

test "a guard needs no time limit" {
  var rig = Rig.new(Layout { ..guarded_relays, time_limit_ms: none }, relay_program)
  rig.cycle()
  rig.bus.pass_time(u64.max_value())
  expect rig.outputs(relays.id) == "01000" and rig.outputs(beacons.id) == "10"
}

test "an acknowledgment takes effect when the next cycle begins" { _ = started_relays() }

test "a module that's pulled and pushed back waits, and an earlier acknowledgment is void" {
  var rig = started_relays()
  rig.reseat(relays.id)
  expect rig.outputs(relays.id) == "00000"
  rig.cycle()
  expect rig.shows(relays.id) == (:waiting, "01000") and rig.outputs(beacons.id) == "10"

  expect rig.mapper.acknowledge(relays.id) == 1
  rig.reseat(relays.id)
  for _ in 0..2 {
    rig.cycle()
    expect rig.shows(relays.id) == (:waiting, "01000")
  }

  expect rig.mapper.acknowledge_all() == 1
  rig.cycle()
  expect rig.outputs(relays.id) == "10100"
}

test "after a hang, a guarded module is timed out, and then waits" {
  var rig = started_relays()
  rig.bus.pass_time(60)
  rig.begin()
  rig.bus.pass_time(39)
  expect rig.outputs(relays.id) == "10100" and rig.outputs(beacons.id) == "10"
  rig.bus.pass_time(1)
  expect rig.outputs(relays.id) == "01100" and rig.outputs(beacons.id) == "01"
  rig.end()
  expect rig.shows(relays.id) == (:timed_out, "01100")
    and rig.shows(beacons.id) == (:timed_out, "10")
  expect rig.mapper.acknowledge_all() == 0

  rig.cycle()
  expect rig.shows(relays.id) == (:waiting, "01100") and rig.mapper.status(beacons.id) == :present
  expect rig.mapper.acknowledge(relays.id) == 1
  rig.cycle()
  expect rig.outputs(relays.id) == "10100"
}

test "a neighbor's move interrupts nothing, and a module with no guard restarts by itself" {
  var rig = started_relays()
  rig.pull(sensors.id)
  rig.cycle()
  expect rig.shows(relays.id) == (:present, "10100")
  rig.bus.plug(2, sensors)
  rig.cycle()
  expect rig.shows(relays.id) == (:present, "10100")

  rig.reseat(beacons.id)
  rig.cycle()
  expect rig.shows(beacons.id) == (:present, "10") and rig.shows(relays.id) == (:present, "10100")
}

test "a twin interrupts a module" {
  var rig = started_relays()
  rig.bus.plug(3, relays)
  rig.cycle()
  expect rig.shows(relays.id) == (:duplicated, "00000") and rig.outputs_at(3) == "00000"
  expect rig.mapper.acknowledge(relays.id) == 0
  rig.bus.unplug(3)
  rig.cycle()
  expect rig.shows(relays.id) == (:waiting, "01000")
}

test "a staged layout's limit and safe states don't count until its first cycle ends" {
  var rig = started_relays()
  outputs = relay_layout.outputs.map(a => Assignment { ..a, safe_state: :off })
  rig.stage(Layout { ..guarded_relays, outputs, time_limit_ms: 500 })
  rig.begin()
  rig.bus.pass_time(100)
  expect rig.outputs(relays.id) == "01100" and rig.outputs(beacons.id) == "01"
  rig.end()
  expect rig.outputs(relays.id) == "00000" and rig.outputs(beacons.id) == "10"
  rig.bus.pass_time(499)
  expect rig.outputs(beacons.id) == "10"
  rig.bus.pass_time(1)
  expect rig.outputs(beacons.id) == "00"
}

test "a replacement interrupts only the modules that it doesn't recognize" {
  var rig = started_relays()
  rig.stage(Layout { ..relay_layout, guarded: [relays.id, beacons.id] })
  rig.cycle()
  expect rig.shows(relays.id) == (:present, "10100") and rig.shows(beacons.id) == (:waiting, "01")

  rig.stage(without_relays)
  rig.cycle()
  expect rig.outputs(relays.id) == "00000" and rig.outputs(beacons.id) == "10"
  rig.stage(guarded_relays)
  rig.cycle()
  expect rig.shows(relays.id) == (:waiting, "01000")
}

test "a replacement can drive a running module from another address, with no new acknowledgment" {
  var rig = started_motor()
  rig.image.set(0, false)
  rig.image.set(5, true)
  rig.cycle()
  expect rig.shows(motor.id) == (:present, "0")

  moved = Assignment { address: 5, module: motor.id }
  rig.stage(Layout { ..guarded_motor, outputs: [moved, guarded_motor.outputs[1]] })
  rig.cycle()
  expect rig.shows(motor.id) == (:present, "1")
}

type Interruption = reseat | trip | twin | left_out | other_bus

// None of these ends a cycle, so none can leave a mark on the bus.
fn interrupt(edit rig: Rig, interruption: Interruption) {
  match interruption {
    :reseat => rig.reseat(relays.id)
    :trip => rig.bus.pass_time(100)
    :twin => {
      rig.bus.plug(0, relays)
      rig.begin()
      rig.bus.unplug(0)
    }
    :left_out => {
      rig.stage(without_relays)
      rig.begin()
      rig.stage(guarded_relays)
      rig.begin()
    }
    :other_bus => rig.mapper.begin_cycle(Bus.new(relay_layout.modules), edit rig.image)
  }
}

test "any interruption voids an acknowledgment, before or after it takes effect" {
  var rig = Rig.new(guarded_relays, relay_program)
  rig.cycle()
  rig.begin()
  expect rig.mapper.acknowledge(relays.id) == 1
  if each(false, true) { rig.begin() }
  interrupt(edit rig, each(Interruption.all))
  rig.end()
  expect rig.outputs(relays.id) == "01000"
  rig.cycle()
  expect rig.shows(relays.id) == (:waiting, "01000")
}

test "an acknowledgment is void if the status that it answers is out of date" {
  var rig = Rig.new(guarded_relays, relay_program)
  rig.cycle()
  interrupt(edit rig, each(:reseat, :trip))
  expect rig.mapper.acknowledge(relays.id) == 1
  for _ in 0..2 { rig.cycle() }
  expect rig.shows(relays.id) == (:waiting, "01000")
}

test "a module can be acknowledged in the very first cycle, unless it's then reseated" {
  var rig = Rig.new(guarded_relays, relay_program)
  rig.begin()
  expect rig.mapper.acknowledge_all() == 1 and rig.mapper.acknowledge(relays.id) == 1
  is_reseated = each(false, true)
  if is_reseated { rig.reseat(relays.id) }
  rig.end()
  rig.cycle()
  expect rig.outputs(relays.id) == if is_reseated { "01000" } else { "10100" }
}

test "nothing is remembered for a module that isn't waiting" {
  var rig = Rig.new(Layout { ..relay_layout, guarded: [sensors.id, beacons.id] }, relay_program)
  rig.cycle()
  rig.stage(guarded_relays)
  expect rig.mapper.acknowledge(relays.id) == 0 and rig.mapper.acknowledge(9) == 0
  expect rig.mapper.acknowledge_all() == 2
  rig.cycle()
  expect rig.shows(relays.id) == (:waiting, "01100")
}

test "a plan that was linked ahead of time can't be acknowledged before a transfer" {
  var rig = Rig.new(guarded_relays, relay_program), plan = Plan.compile(guarded_relays)
  plan.link(rig.bus)
  rig.mapper = Mapper.new(plan)
  expect rig.mapper.acknowledge(relays.id) == 0 and rig.mapper.acknowledge_all() == 0
  rig.cycle()
  expect rig.shows(relays.id) == (:waiting, "01000")
}

test "acknowledgments and interruptions both outlast a layout that has no guard" {
  var rig = started_relays()
  rig.stage(Layout {
    ..relay_layout,
    modules: relay_layout.modules.reversed(),
    time_limit_ms: none,
  })

  rig.cycle()
  is_reseated = each(false, true)
  if is_reseated { rig.reseat(relays.id) }
  for _ in 0..2 { rig.cycle() }
  rig.stage(guarded_relays)
  rig.cycle()
  expect rig.shows(relays.id) == if is_reseated { (:waiting, "01100") } else { (:present, "10100") }
}

shared type Plant { rig: Rig, is_acknowledged: Bool = false }

shared port Machine = Plant { begin, end, reseat, reset }

fn Plant.begin(edit self) { @rig.begin() }

fn Plant.end(edit self) {
  @rig.end()
  expect @is_acknowledged or @rig.outputs(relays.id) == "01000"
}

fn Plant.reseat(edit self) {
  @rig.reseat(relays.id)
  @is_acknowledged = false
}

// The operator's press counts only if it came after the last reseating.
fn Plant.reset(edit self) {
  if @rig.mapper.acknowledge_all() > 0 { @is_acknowledged = true }
}

fn now_and_then(action: fn()) {
  for _ in 0..8 {
    _ = tasks.sleep(Duration.from_ms(sim.one_of([0, 1, 2])))
    action()
  }
}

test "nothing restarts by itself while other tasks reseat a module and press reset" {
  simulate(only: [], () => {
    with Machine = Plant { rig: Rig.new(guarded_relays, relay_program) } {
      _ = tasks.all(
        () => now_and_then(() => {
          Machine.begin()
          _ = tasks.sleep(1ms)
          Machine.end()
        }),
        () => now_and_then(() => Machine.reseat()),
        () => now_and_then(() => Machine.reset()),
      )
    }
  })
}
