# imagemap
This package gives a factory controller's program stable bit addresses for its inputs and outputs, while the modules behind them are rearranged or replaced. The program sees an *image*, which is one flat block of bits. A *layout* says which module bits stand behind which addresses. The package compiles that into a short list of word copies, shifts and masks, which a *mapper* runs against a simulated bus.

## Running a cycle
Add the package to a Stet program with `stet add PATH/TO/THIS/FOLDER plant/imagemap`. This program lights a lamp while a button is pressed, and `stet run` runs it.

```stet
import plant/imagemap { Assignment, Bus, Image, Layout, Mapper, Module, Plan, Shape }

fn main() {
  // Addresses 0 to 63 are inputs, and 64 to 127 are outputs.
  shape = Shape { input_words: 1, output_words: 1 }
  buttons = Module { id: 1, input_bits: 8 }
  lamps = Module { id: 2, output_bits: 8 }
  layout = Layout {
    shape,
    modules: [buttons, lamps],
    inputs: [Assignment { address: 0, module: buttons.id, width: 8 }],
    outputs: [Assignment { address: 64, module: lamps.id, bit: 3 }],
  }

  var mapper = Mapper.new(Plan.compile(layout)), image = Image.new(shape)
  var bus = Bus.new([lamps, buttons])  // Any order will do.
  bus.set_inputs(position: 1, bit: 0, width: 1, value: 1)

  mapper.begin_cycle(bus, edit image)
  image.set(64, image.get(0) == true)  // `get` returns none if the buttons are missing.
  mapper.end_cycle(image, edit bus)

  Console.print("{bus.outputs(position: 0, bit: 3, width: 1)}")  // Prints 1.
}
```

A cycle has two *transfers*: `begin_cycle` reads the inputs, and `end_cycle` sends the outputs. The program's logic goes between them. Read and write single bits with `image.get` and `image.set`, or numbers of up to 64 bits with `get_field` and `set_field`. A read returns none if any of its bits is invalid, and outputs keep their values from cycle to cycle.

You play the part of the cabinet with `bus.plug`, `unplug`, `set_inputs` and `outputs`. They go by a module's position, which `bus.find(id)` looks up. There's no real clock, so time passes only by `bus.pass_time(milliseconds)`.

For a longer example, run `stet run demo/main.stet` in this folder. It rewires an oven's cabinet as it runs, and then shows a trip and a reset. NOTES.md has the rules that must always hold, and the finer ones that this page leaves out.

## Modules and their statuses
A module is *recognized* if it's the only one on the bus with its id, and has the sizes that the layout lists. So moving one, or fitting a spare with the same id and sizes, needs no new layout. `mapper.status(id)` says what the last transfer found, or returns none if the layout doesn't list that id.

| Status | What it means | Its inputs | Its outputs |
|-|-|-|-|
| `present` | It's recognized, and running. | valid | follow the program |
| `waiting` | It's recognized, but is guarded and needs an acknowledgment. | valid | have their safe states |
| `timed_out` | It's recognized, but the program has missed its time limit. | valid | took their safe states |
| `missing` | No module on the bus has its id. | invalid | none |
| `mismatched` | The module with its id has other sizes. | invalid | off |
| `duplicated` | Several modules have its id. | invalid | off |

An input address that the layout doesn't assign is also invalid, and a module output that it doesn't assign is off.

## Replacing a layout
Fitting another model, or moving a wire, needs a new layout. Call `mapper.stage(Plan.compile(layout))` at any time, and it takes over when the next cycle begins. `stage` fails if the image's shape would change.

`Plan.compile` fails with a `Refusal` if a layout drives an output bit twice, feeds an address twice, lists a module twice, or has an assignment that isn't inside a listed module and the right part of the image. It also refuses one that has a time limit of 0, guards a module that it doesn't list, or gives an input the safe state on or keep. One source may go to several places.

## The watchdog and guards
A layout can ask for protection from a program that hangs, and from a module that restarts by itself.

```stet
protected = Layout {
  ..layout,
  outputs: [Assignment { address: 64, module: lamps.id, bit: 3, safe_state: :on }],
  time_limit_ms: 100,
  guarded: [lamps.id],
}
```

An output's *safe state* is `:off`, which is the default, `:on`, or `:keep`, which leaves each bit as it is on the module.

With a time limit, the recognized modules *trip* if no cycle ends for that long, and their outputs take the safe states of the last cycle that did end. They're `timed_out` up to and including the next end, from which those with no guard follow the program again. Look for that status after `begin_cycle`. If the program overruns in mid-cycle, so that only the end finds the trip, the next beginning gives it too, until the following transfer.

A *guarded* module waits in its safe states until the program calls `mapper.acknowledge(id)` or `mapper.acknowledge_all()`. Those accept only a module whose status is `waiting`, and it runs from the next cycle. It waits again whenever it's *interrupted*: when it's plugged in, trips or isn't recognized by a transfer, or the mapper changes buses.

## Forcing an address
An electrician can light a lamp, or have the program see a button pressed, without editing the program. `mapper.force(address, is_on)` lasts until `release(address)` or `release_all()`, even if modules move or the layout is replaced. `forced_value(address)` and `forced_count()` say what's forced.

A forced input reads as its forced value from the next `begin_cycle`, and the module's own input is left alone. A forced output is sent from the next `end_cycle`, to every module bit that its address drives. The image keeps what the program wrote, which is sent again after the release.

A force never hides a fault. An input that no module supplies is still invalid, and a module that waits or trips has its safe states until it runs again. So an output that's forced off can come on or stay on, and `:keep` can hold a forced value after its release.

## Limits
- **Give each bus its own number,** as in `Bus.new(modules, number: 7)`. The default is 0, and a copy keeps its `bus.number()`. Buses that share a number may be mistaken for each other, and a guarded module on one can then start on the other's acknowledgment.
- **Give each bus one mapper.** Two mappers turn off each other's outputs and timers, even if their layouts list different modules. One's end also looks to the other like a change of bus, so it interrupts every module and can hide a trip.
- **A mistake in the calling program panics.** Every call checks for an address outside the image, a write to an input, a value that's too wide for its field, an image of another shape, and the end of a cycle that wasn't begun.
- **A bus can be a constant only if it's made by `Bus.new`.** Stet can't release one that's made by `plug` or `unplug`, or in a function that has a `require`, so make those at run time.
- **Check the numbers of a layout that's read from a file.** One outside these ranges panics as the layout is built, before `Plan.compile` can refuse it. `Size.of(n)`, `BitCount.of(n)` and `u32.of(n)` return none if it doesn't fit.

| Number | Type | Range |
|-|-|-|
| A module's id, and a bus's number | `u32` | 0 to 4,294,967,295 |
| `input_bits`, `output_bits`, `address` and `bit` | `Size` | 0 to 2^56 |
| `width` | `BitCount` | 1 to 2^56 |
| `input_words` and `output_words` | `Size` | 0 or more, and at most 2^50 together |
| `time_limit_ms` | `u64` | 0 to 2^64 - 1, though 0 is refused |

## What's proved
In short, it's proved for every layout and every bus that:
- Each address shows or drives the bit that the layout gives it, wherever its module is, so long as that's recognized and no force or safe state takes its place. An input that no module supplies is invalid.
- A layout that drives an output twice is refused, and each cycle uses one layout throughout.
- If the layout has a time limit, a hang puts the recognized modules in their safe states, and is reported.
- A guarded module follows the program only once it's acknowledged.
- A transfer always finishes, and never allocates memory.

All of that is within the limits above, and those under "Where the proofs stop". `stet prove` checks it. core/promises.stet defines what a cycle has to do, core/mapper.stet claims it, and proved.stet derives the spec's promises from that.

### The exact account
- **Inputs.** After `begin_cycle`, each address that's assigned to a recognized module shows its forced value, or else that module's bit. It doesn't matter where the module is, or which others are missing. Every other input address is invalid, and 0 in `image.words`, even if it's forced. The image's outputs are left as they were.
- **Outputs.** After `end_cycle`, each assigned output of a recognized module has its address's forced value, or else what the program wrote there. But if that module is guarded and not acknowledged, the output has its safe state. Every other output on the bus is off, so a module that isn't recognized is off even where its safe state is `:on` or `:keep`. The bus's modules and inputs are left as they were.
- **The watchdog.** If the layout has a limit, `end_cycle` starts each recognized module's timer at that limit, and gives it that layout's safe states. No other module has a timer, so none trips before a cycle has ended with it recognized. `pass_time` trips a module exactly when its time is used up, which gives its outputs those safe states, and changes no other bit. Plugging or pulling other modules leaves its timer and safe states alone.
- **Reporting trips.** If a module trips, and stays plugged in and recognized, the next `begin_cycle` gives it the status `timed_out`. That holds even if the cycle has been ended or the layout replaced since, so long as no other mapper has ended a cycle on the bus and this one has used no other bus. A hang between cycles is reported by one cycle, and not by the beginning that follows its end.
- **Guards.** While the layout guards a module, it follows the program only if it's acknowledged. A replacement that drops the guard lets it run without that.
  - Only `acknowledge` and `acknowledge_all` can acknowledge a module, and that takes effect as the next cycle begins.
  - It stays acknowledged until it trips, is pulled and put back, or goes unrecognized in a transfer, or the mapper notices a change of bus. An acknowledgment that's given before a transfer has seen that interruption doesn't count.
  - Nothing is acknowledged in a new mapper, or after a transfer on a bus whose number differs from the last transfer's. Nor is anything on a new bus with the same number, if a cycle has just ended on the last one.
- **Acknowledging.** Once a mapper has made a transfer, both calls accept just the modules whose status is `waiting`, and return their number. They and `pass_time` never panic, allocate, free memory or loop forever.
- **Forces.** A force changes no other address, and never what the program wrote in the image. `force` and `release` change just their own address's force, `release_all` ends them all, and none of the three changes anything else in the mapper. No other call changes a force, and a new mapper has none. A module that waits or trips takes its safe states, whatever is forced. `forced_value` and `forced_count` are always right. Forcing and releasing never allocate, free memory or loop forever, and they and `forced_value` only panic for an address outside the image.
- **One layout for each cycle.** Both transfers move their bits by the same layout, even if another is staged or the bus changes between them. The layout changes only in `begin_cycle`, and then to the one that was last staged. A refused `stage` changes nothing, and a cycle can't be ended twice.
- **Refusals.** `Plan.compile` refuses a layout exactly when one of the reasons under "Replacing a layout" applies, and otherwise keeps all of its assignments, its limit and its guards. No plan drives an output bit from two places. `Plan.compile` and `stage` never panic, whatever sizes a layout has.
- **Statuses.** `mapper.status` is right for the bus that the last transfer saw, including whether a module is waiting or timed out.
- **Transfers always finish.** `begin_cycle` and `end_cycle` never panic, unless they're given an image of another shape or end a cycle that wasn't begun. So the room that a plan sets aside is enough on every bus. They never allocate or free memory, and never loop forever, even when the layout or the bus has just changed. `plan.link` rebuilds nothing if the plan is already linked to that bus.
- **The image.** `get` and `get_field` return the bits at their addresses, or none exactly when one is invalid. `set` and `set_field` change just their own bits, and can't change an input or make it valid.
- **The simulated bus.** `set_inputs`, `inputs` and `outputs` reach just the bits that they name. A module is plugged in with its bits off and no timer, and `plug` and `unplug` leave the other modules' bits alone. No call changes a bus's number.
- **Reading and writing.** `get`, `get_field`, `set`, `set_field`, `set_inputs`, `inputs`, `outputs` and `status` never panic, unless they're given bits that aren't there, an input to set in the image, or a value that's too wide.

### Where the proofs stop
- A change of modules is noticed by a SHA-256 of the bus's list of them. It's proved that different lists give the hash different bytes. If two lists had the same SHA-256 anyway, which nobody has ever seen, a transfer could use the old steps and statuses. That's `is_fooled_by` in the claims about inputs, outputs, timers, guards and statuses. Even then it wouldn't panic or allocate.
- It isn't proved that `Mapper.new`, `Image.new`, `Bus.new`, `plug` and `unplug` never panic. They allocate in proportion to the sizes that they're given, and sizes far beyond any memory can also overflow a sum.
- Nothing is proved about time.

## What's only tested
`stet test --scripts` runs the tests. They compare every bit and status with a plain model, while modules, layouts, buses and forces change at random, time passes and modules are acknowledged. They also try each mistake that panics. Only tests show that:
- A refusal gives the right reason, in the right words.
- The list of steps is short, and `listing`, `step_count` and `bus.find` give the right answers.
- `Plan.compile` needs memory only for a layout's modules and assignments, so a replacement with a wild size can't use it all up.
- A guarded module waits after another mapper's end, and in the other cases where a mapper tells apart two buses that share a number.
- A trip isn't reported again if a twin hid its module for a while after it was reported.
- Transfers, acknowledging, forcing, releasing and letting time pass have no page faults. The proof that they never allocate can't see whether the system has supplied the memory that was set aside.
- A program can be released with a bus, an image, a plan or a mapper as a constant.

## Speed
These times are from bench/main.stet, on one core of a Xeon server. Each module has 16 inputs and 16 outputs. The last two columns are for cycles with a time limit, a guard on every module and a mix of safe states. For your own layout, `mapper.step_count()` and `mapper.listing()` show the steps.

| Modules | Addresses | Steps | Compiling | A cycle | After a change | All guarded | All waiting |
|-:|-|-:|-:|-:|-:|-:|-:|
| 32 | in the bus's order | 2 | 3 µs | 0.04 µs | 1 µs | 0.4 µs | 0.9 µs |
| 32 | every bit shuffled | 950 | 25 µs | 1.4 µs | 24 µs | 3.5 µs | 6 µs |
| 4,096 | in the bus's order | 2 | 0.5 ms | 0.5 µs | 120 µs | 60 µs | 110 µs |
| 4,096 | every bit shuffled | 131,012 | 9 ms | 210 µs | 3,100 µs | 1,000 µs | 1,900 µs |

When the bus changes, the next transfer first rebuilds the steps. So does a new plan's first, unless you call `plan.link(bus)` before staging it. Both transfers of a cycle may have to, so leave room for twice the time "after a change". Measure your own layout, since some patterns of bits take two or three times as long to rebuild.

Any number of forces adds about 0.01 µs to a cycle of 32 modules, and 1 µs to one of 4,096. A mapper sets aside three times the size of `image.words` for them.
