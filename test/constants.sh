#!/bin/sh
# Releases a customer's program that keeps the package's values in constants. Its release has to
# prove their types' claims of each one, which the package's own proofs never do.
set -e
package=$PWD
folder=$(mktemp -d)
trap 'rm -rf "$folder"' EXIT
cd "$folder"
stet new . tool empty
stet add "$package" plant/imagemap

cat > src/main.stet << 'END'
import plant/imagemap { Bus, Module }

const bus = Bus.new([Module { id: 1, output_bits: 1 }])

fn main() { Console.print("{bus.modules.size}") }
END

stet release
test "$(out/main)" = 1
