// A cabinet with a motor and some lamps, for the tests of buses and overruns.

import imagemap { Module }

pub const motor = Module { id: 1, output_bits: 1 }
pub const lamps = Module { id: 2, output_bits: 8 }
