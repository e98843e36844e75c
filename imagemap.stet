// Gives a controller's program stable bit addresses for its inputs and outputs, while the modules
// behind them are rearranged or replaced.

pub module

import ./core/bits
import ./core/bus
import ./core/image

// What a program sees.
pub type Shape = image.Shape
pub type Image = image.Image
pub type Width = bits.Width

// The simulated hardware.
pub type Bus = bus.Bus
pub type Module = bus.Module
pub type ModuleId = bus.ModuleId
