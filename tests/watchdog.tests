// Timers and safe states. trip_reports.tests has what a program is told of a trip.

import imagemap { Layout, Module }
import ./relay_cabinet {
  beacons, guarded_relays, relay_layout, relay_program, relays, running_relays, sensors,
  started_relays, without_relays,
}
import ./rig { Rig }

test "outputs take their safe states just as the limit is reached, until a cycle ends" {
  var rig = running_relays()
  rig.bus.pass_time(60)
  rig.begin()
  rig.bus.pass_time(39)
  expect rig.outputs(relays.id) == "10100" and rig.outputs(beacons.id) == "10"
  rig.bus.pass_time(1)
  expect rig.outputs(relays.id) == "01100" and rig.outputs(beacons.id) == "01"
  rig.begin()
  rig.bus.pass_time(u64.max_value())
  expect rig.outputs(relays.id) == "01100" and rig.outputs(beacons.id) == "01"
  rig.end()
  expect rig.outputs(relays.id) == "10100" and rig.outputs(beacons.id) == "10"
}

test "each end of a cycle restarts the timers" {
  var rig = running_relays()
  for _ in 0..3 {
    rig.bus.pass_time(99)
    expect rig.outputs(relays.id) == "10100"
    rig.cycle()
  }
}

test "keep holds what was last sent, and not what the program has written since" {
  var rig = running_relays()
  rig.image.set_field(66, 2, 0b10)
  rig.cycle()
  rig.image.set_field(66, 2, 0b01)
  rig.bus.pass_time(100)
  expect rig.outputs(relays.id) == "01010"
}

test "no timer runs before a cycle has ended" {
  var rig = Rig.new(relay_layout, relay_program)
  rig.begin()
  rig.bus.pass_time(100)
  expect rig.outputs(relays.id) == "00000" and rig.outputs(beacons.id) == "00"
}

test "a module that's plugged in has no timer, and those that it shifts keep theirs" {
  var rig = running_relays()
  rig.bus.pass_time(60)
  rig.reseat(beacons.id)
  rig.bus.plug(0, Module { id: 9, output_bits: 62 })
  rig.pull(sensors.id)
  rig.bus.pass_time(39)
  expect rig.outputs(relays.id) == "10100"
  rig.bus.pass_time(1)
  expect rig.outputs(relays.id) == "01100"
    and rig.outputs(beacons.id) == "00"
    and rig.bus.outputs(0, 0, 62) == 0
}

test "a module that the last end didn't recognize stays off" {
  var rig = running_relays()
  if each(false, true) { rig.stage(without_relays) } else { rig.bus.plug(3, relays) }
  rig.cycle()
  rig.bus.pass_time(100)
  expect rig.outputs(relays.id) == "00000" and rig.outputs(beacons.id) == "01"
}

test "the largest limit is reached exactly" {
  var rig = Rig.new(Layout { ..relay_layout, time_limit_ms: u64.max_value() }, relay_program)
  rig.cycle()
  rig.bus.pass_time(u64.max_value() - 1)
  expect rig.outputs(beacons.id) == "10"
  rig.bus.pass_time(each(1, u64.max_value()))
  expect rig.outputs(beacons.id) == "01"
}

test "nothing trips with no limit" {
  var rig = started_relays()
  rig.stage(Layout { ..guarded_relays, time_limit_ms: none })
  rig.cycle()
  for _ in 0..2 { rig.bus.pass_time(u64.max_value()) }
  expect rig.outputs(relays.id) == "10100" and rig.outputs(beacons.id) == "10"
}
