// A program that runs past its time limit, and what its transfers tell it.

import imagemap { Bus, Layout }
import ./motor_cabinet { lamps, motor, motor_layout, motor_program }
import ./relay_cabinet { beacons, relay_layout, relays, running_relays, sensors }
import ./rig { Rig }

const guarded_lamps = Layout { ..motor_layout, guarded: [lamps.id], time_limit_ms: 100 }

fn running_motor_and_lamps() -> Rig {
  var rig = Rig.new(guarded_lamps, motor_program, Bus.new([motor, lamps]))
  rig.cycle()
  rig.mapper.acknowledge(lamps.id)
  rig.cycle()
  expect rig.shows(motor.id) == (:present, "1") and rig.shows(lamps.id) == (:present, "10000000")
  rig
}

fn overrun(edit rig: Rig) {
  rig.begin()
  rig.bus.pass_time(100)
  rig.end()
}

fn are_both_timed_out(rig: Rig) -> Bool {
  rig.mapper.status(motor.id) == :timed_out and rig.mapper.status(lamps.id) == :timed_out
}

// A hang between cycles.

test "each transfer that finds a module tripped says so, and its inputs stay valid" {
  var rig = running_relays()
  rig.bus.set_inputs(1, 0, 2, 0b11)
  rig.bus.pass_time(100)
  expect rig.mapper.status(relays.id) == :present
  for _ in 0..2 {
    rig.begin()
    expect rig.mapper.status(sensors.id) == :timed_out
      and rig.mapper.status(relays.id) == :timed_out
    expect rig.image.get_field(8, 2) == 0b11
  }

  rig.end()
  expect rig.mapper.status(relays.id) == :timed_out and rig.outputs(relays.id) == "10100"
  rig.begin()
  expect rig.mapper.status(relays.id) == :present
}

test "a module isn't timed out if it has been plugged in since, or isn't recognized" {
  var rig = running_relays()
  rig.bus.pass_time(100)
  rig.reseat(beacons.id)
  rig.bus.plug(0, relays)
  rig.begin()
  expect rig.mapper.status(sensors.id) == :timed_out
  expect rig.mapper.status(relays.id) == :duplicated and rig.mapper.status(beacons.id) == :present
}

test "a trip is reported under a replacement that has no limit, whose first end clears it" {
  var rig = running_relays()
  rig.bus.pass_time(100)
  rig.stage(Layout { ..relay_layout, time_limit_ms: none })
  rig.cycle()
  expect rig.mapper.status(beacons.id) == :timed_out and rig.outputs(beacons.id) == "10"
  rig.bus.pass_time(100)
  rig.cycle()
  expect rig.mapper.status(beacons.id) == :present
}

test "a hang between cycles is reported by just one cycle" {
  var rig = running_motor_and_lamps()
  rig.bus.pass_time(100)
  rig.begin()
  expect are_both_timed_out(rig)
  rig.end()
  expect are_both_timed_out(rig)
  rig.begin()
  expect rig.mapper.status(motor.id) == :present and rig.mapper.status(lamps.id) == :waiting
}

// An overrun is a trip in mid-cycle, which only the end finds.

test "the cycle after an overrun begins with its modules timed out" {
  var rig = running_motor_and_lamps()
  rig.begin()
  rig.bus.pass_time(100)
  expect rig.outputs(motor.id) == "0" and rig.outputs(lamps.id) == "00000000"
  rig.end()
  expect rig.shows(motor.id) == (:timed_out, "1")
    and rig.shows(lamps.id) == (:timed_out, "00000000")

  rig.begin()
  expect rig.shows(motor.id) == (:timed_out, "1")
    and rig.shows(lamps.id) == (:timed_out, "00000000")
  expect rig.mapper.acknowledge_all() == 0 and rig.mapper.acknowledge(lamps.id) == 0
  rig.end()
  expect rig.shows(motor.id) == (:present, "1") and rig.shows(lamps.id) == (:waiting, "00000000")

  expect rig.mapper.acknowledge_all() == 1
  rig.cycle()
  expect rig.shows(motor.id) == (:present, "1") and rig.shows(lamps.id) == (:present, "10000000")
}

test "each of two overruns in a row is reported" {
  var rig = running_motor_and_lamps()
  overrun(edit rig)
  rig.begin()
  expect rig.mapper.status(motor.id) == :timed_out
  rig.bus.pass_time(100)
  rig.end()
  expect rig.mapper.status(motor.id) == :timed_out
  rig.begin()
  expect rig.mapper.status(motor.id) == :timed_out
  rig.begin()
  expect rig.mapper.status(motor.id) == :present
}

test "an overrun is reported under a replacement, but not for a module that's been pulled" {
  var rig = running_motor_and_lamps()
  overrun(edit rig)
  rig.reseat(motor.id)
  rig.stage(Layout { ..guarded_lamps, time_limit_ms: none })
  rig.begin()
  expect rig.mapper.status(motor.id) == :present and rig.mapper.status(lamps.id) == :timed_out
  rig.end()
  expect rig.shows(motor.id) == (:present, "1") and rig.shows(lamps.id) == (:waiting, "00000000")
}

test "an overrun's report is dropped by a beginning that doesn't recognize the module" {
  var rig = running_motor_and_lamps()
  overrun(edit rig)
  rig.bus.plug(0, motor)
  rig.begin()
  expect rig.mapper.status(motor.id) == :duplicated and rig.mapper.status(lamps.id) == :timed_out
  rig.bus.unplug(0)
  rig.begin()
  expect rig.mapper.status(motor.id) == :present
}

test "an overrun's report is dropped by a beginning on another bus" {
  var rig = running_motor_and_lamps()
  var other = Rig.new(guarded_lamps, motor_program, Bus.new([motor, lamps], number: 1))
  overrun(edit rig)
  overrun(edit other)
  for bus in [other.bus, rig.bus] {
    rig.mapper.begin_cycle(bus, edit rig.image)
    expect rig.mapper.status(motor.id) == :present and rig.mapper.status(lamps.id) == :waiting
  }
}

test "a beginning that reports an overrun leaves the timers running" {
  var rig = running_motor_and_lamps()
  overrun(edit rig)
  rig.bus.pass_time(60)
  rig.begin()
  rig.bus.pass_time(39)
  expect rig.shows(motor.id) == (:timed_out, "1")
  rig.bus.pass_time(1)
  expect rig.shows(motor.id) == (:timed_out, "0")
}

// Whether a trip is reported twice, when a beginning misses the module.

test "a trip that a twin hid from a cycle's beginning is reported next, unless it already was" {
  var rig = running_motor_and_lamps()
  rig.bus.pass_time(100)
  was_reported = each(false, true)
  if was_reported { rig.begin() }
  rig.bus.plug(0, motor)
  rig.begin()
  rig.bus.unplug(0)
  rig.end()
  expect rig.mapper.status(motor.id) == :timed_out
  rig.begin()
  expect rig.mapper.status(motor.id) == if was_reported { :present } else { :timed_out }
}

test "a trip is reported once more if a beginning on another bus made the mapper forget it" {
  timed = Layout { ..motor_layout, time_limit_ms: 100 }
  var rig = Rig.new(timed, motor_program, Bus.new([motor, lamps], number: 1))
  rig.cycle()
  rig.bus.pass_time(100)
  rig.begin()
  expect rig.mapper.status(motor.id) == :timed_out
  rig.mapper.begin_cycle(Bus.new([motor, lamps], number: 2), edit rig.image)
  expect rig.mapper.status(motor.id) == :present
  rig.end()
  expect rig.shows(motor.id) == (:timed_out, "1")
  rig.begin()
  expect rig.mapper.status(motor.id) == :timed_out
  rig.end()
  expect rig.mapper.status(motor.id) == :present
}
