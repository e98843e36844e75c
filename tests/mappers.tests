// More than one mapper on a bus.

import imagemap { Assignment, Bus, Layout, Mapper, Plan }
import ./motor_cabinet { guarded_motor, lamps, motor, motor_layout, motor_program, started_motor }
import ./relay_cabinet { guarded_relays, relays, started_relays, without_relays }
import ./rig { Rig }

test "a new mapper doesn't inherit an acknowledgment" {
  var rig = started_relays()
  rig.mapper = Mapper.new(Plan.compile(guarded_relays))
  rig.cycle()
  expect rig.shows(relays.id) == (:waiting, "01100")
}

test "another mapper's cycle interrupts a module" {
  var rig = started_relays()
  ours = replace(edit rig.mapper, Mapper.new(Plan.compile(without_relays)))
  for _ in 0..each(1..5) { rig.cycle() }
  rig.mapper = ours
  rig.cycle()
  expect rig.shows(relays.id) == (:waiting, "01000")
}

test "two mappers turn off each other's outputs and timers, even with separate modules" {
  timed = Layout { ..motor_layout, time_limit_ms: 100 }
  drives_motor = Assignment { address: 0, module: motor.id, safe_state: :on }
  only_motor = Layout { ..timed, modules: [motor], outputs: [drives_motor] }
  only_lamps = Layout { ..timed, modules: [lamps], outputs: [timed.outputs[1]] }

  var rig = Rig.new(only_motor, motor_program, Bus.new([motor, lamps], number: 1))
  rig.cycle()
  expect rig.outputs(motor.id) == "1" and rig.outputs(lamps.id) == "00000000"

  first = replace(edit rig.mapper, Mapper.new(Plan.compile(only_lamps)))
  rig.cycle()
  expect rig.outputs(motor.id) == "0" and rig.outputs(lamps.id) == "10000000"
  rig.bus.pass_time(100)
  expect rig.outputs(motor.id) == "0" and rig.outputs(lamps.id) == "00000000"

  rig.mapper = first
  rig.begin()
  expect rig.mapper.status(motor.id) == :present
}

test "a mapper that only begins a cycle interrupts nothing" {
  var rig = started_motor(), onlooker = Mapper.new(Plan.compile(guarded_motor))
  onlooker.begin_cycle(rig.bus, edit rig.image)
  expect onlooker.status(motor.id) == :waiting
  rig.cycle()
  expect rig.shows(motor.id) == (:present, "1")
}

test "a copy takes over with its own forces and acknowledgments, and interrupts the original" {
  var rig = started_motor()
  rig.mapper.force(1, false)
  var original = copy rig.mapper
  original.release_all()
  rig.cycle()
  expect rig.shows(motor.id) == (:present, "1")
  expect rig.outputs(lamps.id) == "00000000" and rig.mapper.forced_count() == 1

  rig.mapper = original
  rig.cycle()
  expect rig.shows(motor.id) == (:waiting, "0")
  expect rig.outputs(lamps.id) == "10000000"
}
