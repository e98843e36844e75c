// A mapper that moves between buses.

import imagemap { Bus, BusNumber, Layout }
import ./motor_cabinet { lamps, motor, motor_layout, motor_program }
import ./relay_cabinet {
  beacons, guarded_relays, relay_layout, relay_program, relays, started_relays,
}
import ./rig { Rig }

const guarded = Layout { ..motor_layout, guarded: [motor.id, lamps.id] }

test "a bus that's given no number has 0" { expect Bus.new([motor]).number() == 0 }

test "a bus keeps its number whatever is plugged or pulled, and so does a copy" {
  number: BusNumber = each(0, 1, 4_294_967_295)
  var bus = Bus.new([motor], number)
  bus.plug(0, lamps)
  var duplicate = copy bus
  for _ in 0..2 { duplicate.unplug(0) }
  expect bus.number() == number and duplicate.number() == number
}

test "an acknowledgment doesn't carry over between buses that were made empty" {
  var rig = Rig.new(guarded, motor_program, Bus.new([], number: 1))
  var other_bus = Bus.new([], number: 2)
  rig.bus.plug(0, motor)
  other_bus.plug(0, motor)
  other_bus.plug(1, lamps)
  rig.begin()
  expect rig.mapper.acknowledge(motor.id) == 1

  rig.bus = other_bus
  rig.cycle()
  expect rig.shows(motor.id) == (:waiting, "0")
  expect rig.mapper.acknowledge(motor.id) == 1
  rig.cycle()
  expect rig.shows(motor.id) == (:present, "1")
}

test "an acknowledgment doesn't carry over between buses that have run in step" {
  (bus, other_bus) = each(
    (Bus.new([motor, lamps], number: 1), Bus.new([motor, lamps], number: 2)),
    (Bus.new([motor, lamps]), Bus.new([motor, lamps], number: 4_294_967_295)),
  )

  var rig = Rig.new(guarded, motor_program, bus), other = Rig.new(guarded, motor_program, other_bus)
  for _ in 0..100 {
    rig.cycle()
    other.cycle()
  }

  expect rig.mapper.acknowledge(motor.id) == 1
  rig.bus = other.bus
  for _ in 0..51 {
    rig.cycle()
    expect rig.shows(motor.id) == (:waiting, "0")
  }
}

test "rewiring a numbered bus doesn't interrupt a module, but one transfer on another does" {
  var rig = Rig.new(guarded, motor_program, Bus.new([motor, lamps], number: 1))
  rig.cycle()
  rig.mapper.acknowledge_all()
  rig.cycle()
  rig.pull(lamps.id)
  rig.bus.plug(0, lamps)
  rig.cycle()
  expect rig.shows(motor.id) == (:present, "1")

  rig.mapper.begin_cycle(Bus.new([motor, lamps], number: 2), edit rig.image)
  rig.end()
  expect rig.shows(motor.id) == (:waiting, "0")
}

// The rest are on buses that share a number, which a mapper can only tell apart by their pasts.

test "every module of a new bus has just been plugged in" {
  var rig = started_relays()
  rig.stage(Layout { ..guarded_relays, time_limit_ms: each(none, 100) })
  rig.cycle()
  rig.bus = Bus.new(relay_layout.modules)
  rig.cycle()
  expect rig.shows(relays.id) == (:waiting, "01000") and rig.shows(beacons.id) == (:present, "10")
}

test "a module waits when its mapper comes back from another bus" {
  var rig = started_relays()
  first_bus = replace(edit rig.bus, Bus.new(relay_layout.modules))
  rig.cycle()
  expect rig.mapper.acknowledge(relays.id) == 1
  rig.cycle()
  rig.bus = first_bus
  rig.cycle()
  expect rig.shows(relays.id) == (:waiting, "01100")
}

test "an acknowledgment doesn't start the twin on a bus that has run for just as long" {
  var rig = started_relays(), other = Rig.new(guarded_relays, relay_program)
  for _ in 0..3 { other.cycle() }
  rig.bus = other.bus
  rig.cycle()
  expect rig.shows(relays.id) == (:waiting, "01000")
}
