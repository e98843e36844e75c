import imagemap { Layout }
import ./cabinet { Rig, layout }

const guarded = Layout { ..layout, guarded: [2] }

test "a guarded module waits in its safe states, and the image is as it would be without a guard" {
  var rig = Rig.new(guarded)
  rig.bus.set_inputs(1, 0, 2, 0b10)
  rig.cycle()
  expect rig.mapper.status(2) == :waiting and rig.outputs(2) == "01000"
  expect rig.mapper.status(3) == :present and rig.outputs(3) == "10"
  expect rig.image.get_field(8, 2) == 0b10 and rig.image.get_field(64, 4) == 0b0101
}

test "a module that gains a guard keeps what it had, and one that loses its guard runs" {
  var rig = Rig.new(layout)
  rig.cycle()
  rig.stage(guarded)
  expect rig.mapper.status(2) == :present
  rig.image.set_field(66, 2, 0b10)
  rig.cycle()
  expect rig.mapper.status(2) == :waiting and rig.outputs(2) == "01100"

  rig.stage(layout)
  rig.cycle()
  expect rig.mapper.status(2) == :present and rig.outputs(2) == "10010"
}

test "a guard needs no time limit" {
  var rig = Rig.new(Layout { ..guarded, time_limit_ms: none })
  rig.cycle()
  rig.bus.pass_time(u64.max_value())
  expect rig.outputs(2) == "01000" and rig.outputs(3) == "10"
}
