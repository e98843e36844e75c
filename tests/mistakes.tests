// A mistake in the calling program has to panic, and the nearest call that's right must not.

import imagemap { Assignment, BitCount, Bus, Image, Layout, Mapper, Module, Plan, Shape }
import sim
import tasks

const shape = Shape { input_words: 1, output_words: 1 }

fn panics(work: concurrent fn()) -> Bool {
  sim.allow_panics(1)
  tasks.isolated(() => work()) catch _ { return true }
  false
}

fn write(address: Size, width: Int, value: u64) {
  var image = Image.new(shape)
  image.set_field(address, width, value)
}

test "only outputs can be written" {
  (address, width) = (each(0, 56, 57, 63, 64, 120, 121, 127, 128), each(1, 8))
  expect panics(() => write(address, width, 1)) == (address < 64 or address + width > 128)
}

test "an input can't be set as a single bit either" {
  address = each(0, 63, 64)
  has_panicked = panics(() => {
    var image = Image.new(shape)
    image.set(address, true)
  })

  expect has_panicked == (address < 64)
}

test "a value has to fit in its field" {
  expect not panics(() => write(64, 8, 255))
  expect panics(() => write(64, 8, 256))
}

test "a read has to stay inside the image" {
  address = each(120, 121, 128)
  expect panics(() => { _ = Image.new(shape).get_field(address, 8) }) == (address > 120)
}

test "a single bit has to be inside the image too" {
  address = each(127, 128)
  expect panics(() => { _ = Image.new(shape).get(address) }) == (address == 128)
  has_panicked = panics(() => {
    var image = Image.new(shape)
    image.set(address, true)
  })

  expect has_panicked == (address == 128)
}

type Call = begin(Shape) | end(Shape)

fn empty_mapper() -> Mapper {
  plan = Plan.compile(Layout { shape, modules: [] }) catch _ { panic("an empty layout is sound") }
  Mapper.new(plan)
}

fn make_calls(calls: [Call]) {
  var mapper = empty_mapper(), bus = Bus.new([])
  for call in calls {
    match call {
      :begin(image_shape) => {
        var image = Image.new(image_shape)
        mapper.begin_cycle(bus, edit image)
      }
      :end(image_shape) => mapper.end_cycle(Image.new(image_shape), edit bus)
    }
  }
}

test "a cycle can only be ended once, after it's begun" {
  expect not panics(() => make_calls([:begin(shape), :end(shape), :begin(shape), :end(shape)]))
  expect panics(() => make_calls([:end(shape)]))
  expect panics(() => make_calls([:begin(shape), :end(shape), :end(shape)]))
  expect panics(() => make_calls([:begin(shape), :begin(shape), :end(shape), :end(shape)]))
}

test "a cycle refuses an image of another shape" {
  other = each(Shape { input_words: 1, output_words: 2 }, Shape { input_words: 2, output_words: 0 })
  expect panics(() => make_calls([:begin(other)]))
  expect panics(() => make_calls([:begin(shape), :end(other)]))
}

test "a module's bits can't be reached through its neighbor" {
  modules: List<Module> = [
    Module { id: 1, input_bits: 8, output_bits: 8 },
    Module { id: 2, input_bits: 8, output_bits: 8 },
  ]

  bit = each(7, 8)
  expect panics(() => { _ = Bus.new(modules).inputs(0, bit, 1) }) == (bit == 8)
  expect panics(() => { _ = Bus.new(modules).outputs(0, bit, 1) }) == (bit == 8)
  has_panicked = panics(() => {
    var bus = Bus.new(modules)
    bus.set_inputs(0, bit, 1, 1)
  })

  expect has_panicked == (bit == 8)
}

test "only an address of the image can be forced, released or asked about" {
  (address, call) = (each(-1, 0, 127, 128), each("force", "release", "ask"))
  has_panicked = panics(() => {
    var mapper = empty_mapper()
    match call {
      "force" => mapper.force(address, true)
      "release" => mapper.release(address)
      else => { _ = mapper.forced_value(address) }
    }
  })

  expect has_panicked == (address < 0 or address == 128)
}

const largest = 1 << 56

test "a layout's numbers have the ranges that README.md gives" {
  n = each(-1, 0, 1, largest, largest + 1)
  is_size = 0 <= n <= largest
  expect panics(() => { _ = Module { id: 1, input_bits: n } }) != is_size
  expect panics(() => { _ = Module { id: 1, output_bits: n } }) != is_size
  expect panics(() => { _ = Assignment { address: n, module: 1 } }) != is_size
  expect panics(() => { _ = Assignment { address: 0, module: 1, bit: n } }) != is_size
  expect panics(() => { _ = Assignment { address: 0, module: 1, width: n } }) != (is_size and n > 0)
  expect (Size.of(n) is not none) == is_size
  expect (BitCount.of(n) is not none) == (is_size and n > 0)
}

test "a shape has at most 2^50 words" {
  output_words = each(-1, 0, (1 << 50) - 1, 1 << 50)
  has_panicked = panics(() => { _ = Shape { input_words: 1, output_words } })
  expect has_panicked == (output_words < 0 or output_words == 1 << 50)
}
