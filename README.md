# imagemap
Gives a factory controller's program stable bit addresses for its inputs and outputs, while the modules behind them are rearranged or replaced. The program sees one flat block of bits. A layout says which module bits stand behind which addresses, and the package compiles that into a short list of word copies, shifts and masks, which it runs every cycle against a simulated bus.

Add it to a Stet program with `stet add PATH/TO/THIS/FOLDER plant/imagemap`.

```stet
import plant/imagemap { Assignment, Bus, Image, Layout, Mapper, Module, Plan, Shape }

fn main() {
  // Addresses 0 to 63 are inputs, and 64 to 127 are outputs.
  shape = Shape { input_words: 1, output_words: 1 }
  buttons = Module { id: 1, input_bits: 8 }
  lamps = Module { id: 2, output_bits: 8 }
  layout = Layout {
    shape,
    modules: [buttons, lamps],
    inputs: [Assignment { address: 0, module: buttons.id, width: 8 }],
    outputs: [Assignment { address: 64, module: lamps.id, bit: 3 }],
  }

  var mapper = Mapper.new(Plan.compile(layout)), image = Image.new(shape)
  var bus = Bus.new([lamps, buttons])  // Any order will do.
  bus.set_inputs(position: 1, bit: 0, width: 1, value: 1)

  mapper.begin_cycle(bus, edit image)
  image.set(64, image.get(0) == true)  // `get` returns none if the buttons are missing.
  mapper.end_cycle(image, edit bus)

  Console.print("{bus.outputs(position: 0, bit: 3, width: 1)}")  // Prints 1.
}
```

demo/main.stet rewires an oven's cabinet as it runs. To see it: `stet build demo/main.stet -o tmp/demo && tmp/demo`.

## Using it
| Call | What it does |
|-|-|
| `Plan.compile(layout)` | Checks a layout and sets its memory aside, or fails with a `Refusal` that says what's wrong. |
| `mapper.begin_cycle(bus, edit image)` | Changes to the staged plan, if there is one, and reads the inputs. |
| `image.get`, `image.get_field` | Read a bit, or a number of up to 64 bits. They return none if any of it is invalid. |
| `image.set`, `image.set_field` | Write outputs, which keep their values from cycle to cycle. |
| `mapper.end_cycle(image, edit bus)` | Sends the outputs. |
| `mapper.stage(plan)` | Offers a replacement, at any time. It fails if the image's shape would change. |
| `mapper.status(id)`, `mapper.listing()` | Say whether a module was found, and show the compiled steps. |
| `bus.plug`, `unplug`, `set_inputs`, `outputs` | Play the part of the cabinet. They go by position, which `bus.find(id)` looks up. |

- **Modules are found by their ids.** Moving one, or fitting a spare with the same id and sizes, needs no new layout. Fitting another model, or moving a wire, does.
- **A module is used only if it's certainly the right one.** If it's missing, has other sizes than the layout says, or shares its id with another on the bus, its inputs are invalid and its outputs are off. Likewise, an input address that the layout doesn't assign is invalid, and a module output that it doesn't assign is off.
- **A layout is refused** if it drives an output bit twice, feeds an address twice, lists a module twice, or has an assignment that isn't inside a listed module and the right part of the image. One source may go to several places.
- **A mistake in the calling program panics:** an address outside the image, a write to an input, a value that's too wide for its field, an image of another shape, or ending a cycle that wasn't begun.

## Speed
These are from bench/main.stet, on one core of a Xeon server. Each module has 16 inputs and 16 outputs, and a cycle is both transfers.

| Modules | Addresses | Steps | A cycle | A cycle after a change | Compiling |
|-:|-|-:|-:|-:|-:|
| 32 | in the bus's order | 2 | 0.04 µs | 1 µs | 3 µs |
| 32 | modules shuffled | 61 | 0.1 µs | 2 µs | 3 µs |
| 32 | every bit shuffled | 950 | 1.4 µs | 24 µs | 25 µs |
| 4,096 | in the bus's order | 2 | 0.5 µs | 120 µs | 0.5 ms |
| 4,096 | modules shuffled | 8,190 | 12 µs | 190 µs | 0.6 ms |
| 4,096 | every bit shuffled | 131,012 | 210 µs | 3,100 µs | 9 ms |

When the bus changes, the next transfer first rebuilds the steps in place, so leave room in your cycle for the time "after a change". A new plan's first cycle does the same, unless you call `plan.link(bus)` before staging it.

## What's proved
- `Plan.compile` refuses a layout exactly when one of the reasons above applies, and otherwise keeps all of its assignments. No plan's layout drives an output bit from two places.
- A mapper's layout changes only in `begin_cycle`, and then to the one that was last staged. A refused `stage` changes nothing.
- `begin_cycle` and `end_cycle` never allocate or free memory, and never loop forever, even when the layout or the bus has just changed.

## What's only tested
That the compiled steps do what the layout says is only tested. That includes addresses not shifting, invalid inputs, and unassigned outputs being off. tests/model.tests compares every bit with a plain model, while modules and layouts change at random, both between cycles and in the middle of them. The image's fields, the simulated bus and the reason that a refusal gives are also only tested.

It isn't proved that a call never panics. Indexes are checked as the code runs, including those into the room that a plan sets aside for its steps.
