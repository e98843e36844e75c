// Gives a controller's program stable bit addresses for its inputs and outputs, while the modules
// behind them are rearranged or replaced.

pub module

import ./core/bits
import ./core/bus
import ./core/image
import ./core/layout
import ./core/mapper
import ./core/plan

// What a program sees.
pub type Shape = image.Shape
pub type Image = image.Image
pub type Width = bits.Width

// The simulated hardware.
pub type Bus = bus.Bus
pub type BusNumber = bus.BusNumber
pub type Module = bus.Module
pub type ModuleId = bus.ModuleId

// Which module bits stand behind which addresses.
pub type Layout = layout.Layout
pub type Assignment = layout.Assignment
pub type BitCount = layout.BitCount
pub type SafeState = bus.SafeState
pub type Direction = layout.Direction
pub type Refusal = layout.Refusal

// Compiling a layout, and running it.
pub type Plan = plan.Plan
pub type Mapper = mapper.Mapper
pub type Status = plan.Status
pub type WrongShape = mapper.WrongShape
