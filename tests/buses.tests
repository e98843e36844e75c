// A mapper that moves between buses.

import imagemap { Bus, BusNumber }
import ./motor { lamps, motor }

test "a bus that's given no number has 0" { expect Bus.new([motor]).number() == 0 }

test "a bus keeps its number whatever is plugged or pulled, and so does a copy" {
  number: BusNumber = each(0, 1, 4_294_967_295)
  var bus = Bus.new([motor], number)
  bus.plug(0, lamps)
  var duplicate = copy bus
  for _ in 0..2 { duplicate.unplug(0) }
  expect bus.number() == number and duplicate.number() == number
}
