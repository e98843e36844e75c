const narrow = Module { id: 1, input_bits: 4, output_bits: 4 }
const wide = Module { id: 2, input_bits: 64, output_bits: 8 }

test "the frames are packed, so unplugging a module moves the later ones' bits" {
  var bus = Bus.new([narrow, wide])
  bus.set_inputs(0, 0, 4, 0x5)
  bus.set_inputs(1, 0, 64, 0xf000_0000_0000_00ab)
  bus.output_frame[0] = 0xcd7
  expect bus.input_frame == [0xab5, 0xf]

  expect bus.unplug(0) == narrow
  expect bus.input_frame == [0xf000_0000_0000_00ab] and bus.output_frame == [0xcd]
  expect bus.find(2) == 0 and bus.find(1) is none
}

test "a module is plugged in with its bits off, and the others keep theirs" {
  var bus = Bus.new([narrow, wide])
  bus.set_inputs(0, 0, 4, 0x5)
  bus.set_inputs(1, 56, 8, 0xff)
  bus.output_frame[0] = 0xcd7

  bus.plug(1, Module { id: 3, input_bits: 3, output_bits: 61 })
  expect bus.inputs(0, 0, 4) == 0x5 and bus.outputs(0, 0, 4) == 0x7
  expect bus.inputs(1, 0, 3) == 0 and bus.outputs(1, 0, 61) == 0
  expect bus.inputs(2, 56, 8) == 0xff and bus.outputs(2, 0, 8) == 0xcd
}

test "a module that's pulled and put back hasn't stayed, and one that's only shifted has" {
  var bus = Bus.new([narrow])
  bus.plug(1, wide)
  earlier = bus.history
  expect bus.has_stayed(0, earlier) and bus.has_stayed(1, earlier)

  bus.unplug(0)
  expect bus.has_stayed(0, earlier)
  bus.plug(0, narrow)
  expect not bus.has_stayed(0, earlier) and bus.has_stayed(1, earlier)
}

test "no module has stayed on a bus that was built in another way" {
  var bus = Bus.new([narrow])
  expect not Bus.new([narrow, wide]).has_stayed(0, bus.history)
  bus.plug(1, wide)
  expect not Bus.new([narrow]).has_stayed(0, bus.history)
}

test "a stamp sets a bus apart from a new one, and from the last one that had that mapper's" {
  var first = Bus.new([narrow]), second = Bus.new([narrow]), stamp = Stamp {}
  first.take_stamp(edit stamp)
  expect not second.has_stayed(0, first.history)
  second.take_stamp(edit stamp)
  expect not first.has_stayed(0, second.history)
}

test "another mapper never leaves the stamp that a bus has had before" {
  var bus = Bus.new([narrow]), ours = Stamp {}, theirs = Stamp {}
  for _ in 0..3 { bus.take_stamp(edit ours) }
  earlier = bus.history
  for _ in 0..5 {
    bus.take_stamp(edit theirs)
    expect not bus.has_stayed(0, earlier)
  }
}
