#!/bin/sh
# Releases a customer's program that keeps the package's values in constants. Its release has to
# prove their types' claims of each one, which the package's own proofs never do.
set -e
package=$PWD
folder=$(mktemp -d)
trap 'rm -rf "$folder"' EXIT
cd "$folder"
stet new . tool empty
stet add "$package" plant/imagemap

cat > src/main.stet << 'END'
import plant/imagemap { Assignment, Bus, Image, Layout, Mapper, Module, Plan, Shape }

const bus = Bus.new([Module { id: 1, output_bits: 1 }])

// Every type that has claims is here, and these are too large for a proof to go through.
const modules = List.filled_by(4096, id => Module { id: u32(id), input_bits: 3, output_bits: 17 })
const shape = Shape { input_words: 64, output_words: 64 }
const outputs = modules.map(module => Assignment { address: 4096 + module.id, module: module.id })
const large_bus = Bus.new(modules, number: 7)
const image = Image.new(shape)
const plan = Plan.compile(Layout { shape, modules, outputs })
const mapper = Mapper.new(plan)

fn main() {
  var running = copy mapper, cabinet = copy large_bus, bits = copy image
  running.stage(plan)
  running.begin_cycle(large_bus, edit bits)
  bits.set(8191, true)
  running.end_cycle(bits, edit cabinet)
  Console.print("{bus.modules.size} {cabinet.number()} {cabinet.outputs(4095, 0, 1)}")
}
END

stet release
test "$(out/main)" = "1 7 1"
