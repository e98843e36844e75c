import ./bus { Bus }

const narrow = Module { id: 1, input_bits: 4, output_bits: 4 }
const wide = Module { id: 2, input_bits: 64, output_bits: 8 }

test "only buses with the same modules in the same order have the same fingerprint" {
  lists: List<List<Module>> = [
    [],
    [Module { id: 0 }],
    [narrow],
    [narrow, wide],
    [wide, narrow],
    [Module { ..narrow, id: 9 }],
    [Module { ..narrow, input_bits: 5 }],
    [Module { ..narrow, output_bits: 5 }],
  ]

  for a in lists {
    for b in lists {
      expect (Bus.new(a).fingerprint == Bus.new(b).fingerprint) == (a == b)
    }
  }
}

test "every bit of an id counts in the fingerprint" {
  other = Module { ..narrow, id: narrow.id ^ (u32(1) << each(0..32)) }
  expect Bus.new([other]).fingerprint.hash != Bus.new([narrow]).fingerprint.hash
}

// The frames of larger modules would be too slow to make.
test "each of a size's low 24 bits counts in the fingerprint" {
  flipped = 4 ^ (1 << each(0..24))
  other = each(Module { ..narrow, input_bits: flipped }, Module { ..narrow, output_bits: flipped })
  expect Bus.new([other]).fingerprint.hash != Bus.new([narrow]).fingerprint.hash
}
