# imagemap
Gives a factory controller's program stable bit addresses for its inputs and outputs, while the modules behind them are rearranged or replaced. The program sees one flat block of bits. A layout says which module bits stand behind which addresses, and the package compiles that into a short list of word copies, shifts and masks, which it runs every cycle against a simulated bus.

Add it to a Stet program with `stet add PATH/TO/THIS/FOLDER plant/imagemap`.

```stet
import plant/imagemap { Assignment, Bus, Image, Layout, Mapper, Module, Plan, Shape }

fn main() {
  // Addresses 0 to 63 are inputs, and 64 to 127 are outputs.
  shape = Shape { input_words: 1, output_words: 1 }
  buttons = Module { id: 1, input_bits: 8 }
  lamps = Module { id: 2, output_bits: 8 }
  layout = Layout {
    shape,
    modules: [buttons, lamps],
    inputs: [Assignment { address: 0, module: buttons.id, width: 8 }],
    outputs: [Assignment { address: 64, module: lamps.id, bit: 3 }],
  }

  var mapper = Mapper.new(Plan.compile(layout)), image = Image.new(shape)
  var bus = Bus.new([lamps, buttons])  // Any order will do.
  bus.set_inputs(position: 1, bit: 0, width: 1, value: 1)

  mapper.begin_cycle(bus, edit image)
  image.set(64, image.get(0) == true)  // `get` returns none if the buttons are missing.
  mapper.end_cycle(image, edit bus)

  Console.print("{bus.outputs(position: 0, bit: 3, width: 1)}")  // Prints 1.
}
```

demo/main.stet rewires an oven's cabinet as it runs, and then shows a trip and a reset. To see it: `stet build demo/main.stet -o tmp/demo && tmp/demo`.

## Using it
| Call | What it does |
|-|-|
| `Plan.compile(layout)` | Checks a layout and sets its memory aside, or fails with a `Refusal` that says what's wrong. |
| `mapper.begin_cycle(bus, edit image)` | Changes to the staged plan, if there is one, and reads the inputs. |
| `image.get`, `image.get_field` | Read a bit, or a number of up to 64 bits. They return none if any of it is invalid. |
| `image.set`, `image.set_field` | Write outputs, which keep their values from cycle to cycle. |
| `mapper.end_cycle(image, edit bus)` | Sends the outputs, and restarts the modules' timers. |
| `mapper.stage(plan)` | Offers a replacement, at any time. It fails if the image's shape would change. |
| `mapper.status(id)`, `mapper.listing()` | Say whether a module was found, and is waiting or timed out, and show the compiled steps. |
| `mapper.acknowledge(id)`, `mapper.acknowledge_all()` | Let waiting modules run from the next cycle, and return how many were accepted. |
| `mapper.force(address, is_on)`, `mapper.release(address)`, `mapper.release_all()` | Force an address on or off, and end that, at any time. |
| `mapper.forced_value(address)`, `mapper.forced_count()` | Say what an address is forced to, or none if it isn't, and how many are forced. |
| `Bus.new(modules, number: n)`, `bus.number()` | Make a bus with a number from 0 to 4,294,967,295, or 0 if it's given none, and return that number. |
| `bus.plug`, `unplug`, `set_inputs`, `outputs` | Play the part of the cabinet. They go by position, which `bus.find(id)` looks up. |
| `bus.pass_time(milliseconds)` | Lets time pass for the modules' timers. There's no real clock. |

- **Modules are found by their ids.** Moving one, or fitting a spare with the same id and sizes, needs no new layout. Fitting another model, or moving a wire, does.
- **A module is used only if it's certainly the right one.** If it's missing, has other sizes than the layout says, or shares its id with another on the bus, its inputs are invalid and its outputs are off. Likewise, an input address that the layout doesn't assign is invalid, and a module output that it doesn't assign is off.
- **A layout is refused** if it drives an output bit twice, feeds an address twice, lists a module twice, or has an assignment that isn't inside a listed module and the right part of the image. It's also refused if it has a time limit of 0, guards a module that it doesn't list, or gives an input the safe state on or keep. One source may go to several places.
- **A mistake in the calling program panics:** an address outside the image, a write to an input, a value that's too wide for its field, an image of another shape, or ending a cycle that wasn't begun.
- **A bus can be a constant,** if it's made by `Bus.new`. To `plug` or `unplug` modules, or call `Bus.new` from a function that has a `require`, wait until run time. Stet can't release a constant that's made that way.

### Reading a layout from a file
A number outside these ranges panics as the layout is built, before `Plan.compile` can refuse it. So check each one first, as with `Size.of(n)`, `BitCount.of(n)` or `u32.of(n)`, which return none if it doesn't fit.

| Number | Type | Range |
|-|-|-|
| A module's id, and a bus's number | `u32` | 0 to 4,294,967,295 |
| `input_bits`, `output_bits`, `address` and `bit` | `Size` | 0 to 2^56 |
| `width` | `BitCount` | 1 to 2^56 |
| `input_words` and `output_words` | `Size` | 0 or more, and at most 2^50 together |
| `time_limit_ms` | `u64` | 0 to 2^64 - 1, though 0 is refused |

### Safe states, the watchdog and guards
A layout can ask for protection from a program that hangs, and from a module that restarts by itself.

```stet
protected = Layout {
  ..layout,
  outputs: [Assignment { address: 64, module: lamps.id, bit: 3, safe_state: :on }],
  time_limit_ms: 100,
  guarded: [lamps.id],
}
```

- **A safe state** is `:off`, which is the default, `:on`, or `:keep`, which leaves each bit as it is on the module.
- **With a time limit,** the modules *trip* if no cycle ends for that long, and their outputs take their safe states. Transfers give them the status `timed_out`, up to and including the next end of a cycle.
- **Look for `timed_out` after `begin_cycle`.** If the program overruns in mid-cycle, so that only the end finds the trip, the next beginning gives that status too. It lasts until the following transfer, and the module can't be acknowledged meanwhile.
- **A guarded module** is held in its safe states, with the status `waiting`, until the program acknowledges it. It waits again whenever it's plugged in, trips, or isn't recognized by a transfer, and whenever the mapper changes to a bus with another number.
- **Give each bus its own number.** Buses that share one may be mistaken for each other, and a guarded module on one can then start on the other's acknowledgment. A bus keeps its number whatever is plugged or pulled, and so does a copy.
- **Give each bus one mapper.** Two mappers on one bus turn off each other's outputs and timers, even if their layouts list different modules.
- **Check for all three statuses of a working module.** Its inputs are valid if it's `present`, `waiting` or `timed_out`.

### Forcing an address
An electrician can light a lamp, or have the program see a button pressed, without editing the program.

```stet
mapper.force(64, true)
mapper.force(0, true)
Console.print("{mapper.forced_count()}")  // Prints 2.
mapper.release_all()
```

- **A forced input** reads as its forced value from the next `begin_cycle`, as a bit, in a field and in `image.words`. The module's own input is left alone.
- **A forced output** is sent from the next `end_cycle`, to every module bit that its address drives. The image keeps what the program wrote, which is sent again after the release.
- **A force belongs to its address,** and stays until it's released, even if modules move or the layout is replaced. A new mapper has none.
- **A force never hides a fault.** An input that no module supplies is still invalid, and a module that waits or trips still takes its safe states.

NOTES.md has the exact rules for protection and for forces.

## Speed
These are from bench/main.stet, on one core of a Xeon server. Each module has 16 inputs and 16 outputs, and a cycle is both transfers.

| Modules | Addresses | Steps | A cycle | A cycle after a change | Compiling |
|-:|-|-:|-:|-:|-:|
| 32 | in the bus's order | 2 | 0.04 µs | 1 µs | 3 µs |
| 32 | modules shuffled | 61 | 0.1 µs | 2 µs | 3 µs |
| 32 | every bit shuffled | 950 | 1.4 µs | 24 µs | 25 µs |
| 4,096 | in the bus's order | 2 | 0.5 µs | 120 µs | 0.5 ms |
| 4,096 | modules shuffled | 8,190 | 12 µs | 190 µs | 0.6 ms |
| 4,096 | every bit shuffled | 131,012 | 210 µs | 3,100 µs | 9 ms |

When the bus changes, the next transfer first rebuilds the steps in place, which is the time "after a change". A new plan's first cycle does the same, unless you call `plan.link(bus)` before staging it. If the bus changes again in mid-cycle, both transfers rebuild, so leave room in your cycle for twice that time. Measure it with your own layout, since some patterns of bits take two or three times as long to rebuild.

Nothing is forced in those cycles. While any address is, each transfer makes one more pass over its part of the image, however many are forced. That adds about 0.01 µs to a cycle of 32 modules, and 1 µs to one of 4,096. A mapper sets aside three times the size of `image.words` for this.

Those layouts also ask for no protection. One that does takes longer at each end of a cycle, which writes the safe states to the bus again. These cycles have a time limit, a guard on every module, and a mix of safe states.

| Modules | Addresses | All running | All waiting |
|-:|-|-:|-:|
| 32 | in the bus's order | 0.4 µs | 0.9 µs |
| 32 | every bit shuffled | 3.5 µs | 6 µs |
| 4,096 | in the bus's order | 60 µs | 110 µs |
| 4,096 | every bit shuffled | 1,000 µs | 1,900 µs |

## What's proved
These hold for every layout and every bus, within the limits under "Where the proofs stop". A module is *recognized* if it's the only one on the bus with its id, and has the sizes that the layout lists.

- **Inputs.** After `begin_cycle`, each address that's assigned to a recognized module shows its forced value, or else that module's bit. It doesn't matter where the module is, or which others are missing. Every other input address is invalid, and 0 in `image.words`, even if it's forced. The image's outputs are left as they were.
- **Outputs.** After `end_cycle`, each assigned output of a recognized module has its address's forced value, or else what the program wrote there. But if that module is guarded and not acknowledged, the output has its safe state. Every other output on the bus is off, so a module that isn't recognized is off even where its safe state is `:on` or `:keep`. The bus's modules and inputs are left as they were.
- **The watchdog.** If the layout has a limit, `end_cycle` starts each recognized module's timer at that limit, and gives it that layout's safe states. No other module has a timer, so none trips before a cycle has ended with it recognized. `pass_time` trips a module exactly when its time is used up, which gives its outputs those safe states, and changes no other bit. Plugging or pulling other modules leaves its timer and safe states alone.
- **Reporting trips.** If a module trips, and stays plugged in and recognized, the next `begin_cycle` gives it the status `timed_out`. That holds even if the cycle has been ended or the layout replaced since, so long as no other mapper has ended a cycle on the bus and this one has used no other bus. A hang between cycles is reported by one cycle, and not by the beginning that follows its end.
- **Guards.** While the layout guards a module, it follows the program only if it's acknowledged. A replacement that drops the guard lets it run without that.
  - Only `acknowledge` and `acknowledge_all` can acknowledge a module, and that takes effect as the next cycle begins.
  - It stays acknowledged until it trips, is pulled and put back, or goes unrecognized in a transfer, or the mapper notices a change of bus. An acknowledgment that's given before a transfer has seen that interruption doesn't count.
  - Nothing is acknowledged in a new mapper, or after a transfer on a bus whose number differs from the last transfer's. Nor is anything on a new bus with the same number, if a cycle has just ended on the last one.
- **Acknowledging.** Once a mapper has made a transfer, both calls accept just the modules whose status is `waiting`, and return their number. They and `pass_time` never panic, allocate, free memory or loop forever.
- **Forces.** A force changes no other address, and never what the program wrote in the image. `force` and `release` change just their own address's force, `release_all` ends them all, and none of the three changes anything else in the mapper. No other call changes a force, and a new mapper has none. `forced_value` and `forced_count` are always right. Forcing and releasing never allocate, free memory or loop forever, and they and `forced_value` only panic for an address outside the image.
  - A module that waits or trips takes its safe states, whatever is forced. But `:keep` holds whatever the module has, so a forced value can outlast its release while the module waits or is tripped.
- **One layout for each cycle.** Both transfers move their bits by the same layout, even if another is staged or the bus changes between them. The layout changes only in `begin_cycle`, and then to the one that was last staged. A refused `stage` changes nothing, and a cycle can't be ended twice.
- **Refusals.** `Plan.compile` refuses a layout exactly when one of the reasons above applies, and otherwise keeps all of its assignments, its limit and its guards. No plan drives an output bit from two places. `Plan.compile` and `stage` never panic, whatever sizes a layout has.
- **Statuses.** `mapper.status` is right for the bus that the last transfer saw, including whether a module is waiting or timed out.
- **Transfers always finish.** `begin_cycle` and `end_cycle` never panic, unless they're given an image of another shape or end a cycle that wasn't begun. So the room that a plan sets aside is enough on every bus. They never allocate or free memory, and never loop forever, even when the layout or the bus has just changed. `plan.link` rebuilds nothing if the plan is already linked to that bus.
- **The image.** `get` and `get_field` return the bits at their addresses, or none exactly when one is invalid. `set` and `set_field` change just their own bits, and can't change an input or make it valid.
- **The simulated bus.** `set_inputs`, `inputs` and `outputs` reach just the bits that they name. A module is plugged in with its bits off and no timer, and `plug` and `unplug` leave the other modules' bits alone. No call changes a bus's number.
- **Reading and writing.** `get`, `get_field`, `set`, `set_field`, `set_inputs`, `inputs`, `outputs` and `status` never panic, unless they're given bits that aren't there, an input to set in the image, or a value that's too wide.

core/promises.stet defines what a cycle has to do, and core/mapper.stet claims it. proved.stet derives the spec's promises from that, such as that other modules never shift an address.

### Where the proofs stop
- **A change of bus is noticed by a SHA-256 of its list of modules.** It's proved that different lists give the hash different bytes. If two lists had the same SHA-256 anyway, which nobody has ever seen, a transfer could use the old steps and statuses. That's `is_fooled_by` in the claims about inputs, outputs, timers, guards and statuses. Even then it wouldn't panic or allocate.
- **Buses that share a number may be mistaken for each other,** so give each its own.
- **Another mapper's cycle looks like a change of bus,** so its end interrupts all of the bus's modules, and can hide a trip from this one.
- It isn't proved that `Mapper.new`, `Image.new`, `Bus.new`, `plug` and `unplug` never panic. They allocate in proportion to the sizes that they're given, and sizes far beyond any memory can also overflow a sum.
- Nothing is proved about time.

## What's only tested
- Which reason a refusal gives, and its wording.
- That the list of steps is short, and what `listing` and `step_count` show.
- That `Plan.compile` needs memory only for a layout's modules and assignments, so that a replacement with a wild size can't use it all up.
- That a guarded module waits when another mapper has ended a cycle on its bus, and the other cases in which a mapper tells apart two buses that share a number.
- That a trip isn't reported again if a twin hid its module for a while after it was reported.
- That a transfer has no page faults, and nor does acknowledging, forcing, releasing or letting time pass. The proof that it never allocates is about the heap, and can't see whether the system has supplied the memory that was set aside.
- That a program can be released with a bus, an image, a plan or a mapper as a constant.
- `bus.find`.

tests/model.tests also compares every bit and status with a plain model, while modules and layouts change at random, both between cycles and in the middle of them, and while time passes, modules are acknowledged, addresses are forced and mappers trade buses.

## What's checked as it runs
The calling program's mistakes, which are listed under "Using it", are checked on every call. tests/mistakes.tests tries each of them.
