# Notes

## Open questions about the spec
None.

## Rules that must always hold
1. An address shows or drives the module bit that the layout gives it, wherever that module is on the bus and whichever others are missing. Only a force on that address puts another value in its place, and only rules 7 and 8 a safe state.
2. No output bit is driven from two places. A layout that would do that is refused.
3. An input that no module supplied in this cycle is marked invalid, even if it's forced. It's never passed off as a reading.
4. An output that the layout doesn't drive is off, and so is every output of a module that it doesn't recognize.
5. Each cycle uses one layout from start to finish, and a refused replacement changes nothing. Checking one never stops the controller, whatever sizes it has.
6. A transfer never allocates or frees memory, even when the layout or the bus has just changed. Nor does it leave the system to supply a page: whatever it uses has been written beforehand. The same goes for acknowledging, forcing and releasing, and for letting time pass.
7. After an interruption, a guarded module never follows the program again until it's acknowledged.
8. If no cycle ends within the time limit, outputs go to the safe states of the last cycle that did end.
9. A force changes no other address, and never changes what the program wrote in the image.
10. An address stays forced until it's released.
11. An acknowledgment never carries over to a bus with another number.
12. If a module trips, and stays plugged in and recognized, the next beginning of a cycle says so. This needs one mapper for each bus.

## Other rules
These are the ones that neither SPEC.md nor README.md gives.

### Layouts and cycles
- Two identical output assignments count as two places, and are refused. Naming a guard twice is the same as once.
- A replacement may leave out a module or an address that the last layout had. What the program wrote reaches the replacement's modules in its first cycle, even a running guarded one whose outputs have moved to other addresses.
- Beginning a cycle before the last one has ended abandons that one. It sends nothing, so the modules keep their outputs.
- A module that's pulled in mid-cycle keeps its inputs valid until that cycle ends, since they were read at its start.
- A field's lowest bit is at its lowest address, in the image and in a module.
- An image, a bus and a mapper take all of their memory when they're made, even for bits that no layout uses.
- Until a plan has seen a bus, all of its modules have the status `missing`.
- An address can be forced even if the layout doesn't assign it, or its module isn't recognized. It counts as forced, and shows or drives nothing until a module stands behind it.

### Trips
- A trip lasts until a cycle ends. Beginning a cycle and staging a layout change no output, timer or safe state, even if that beginning reports an overrun.
- An overrun isn't reported if its module has been pulled since, or the next beginning doesn't recognize it.
- A trip that a beginning has reported is reported once more if, before a cycle ends, another beginning is on another bus or under a layout that doesn't list the module. A transfer has no room to remember more, and an extra alarm is safer than a lost one.

### Guards
- A module that gains a guard waits from that layout's first cycle, unless it has been acknowledged since its last interruption.
- An acknowledgment is accepted again for as long as the status is `waiting`, and one that isn't accepted isn't remembered. None is accepted before a mapper's first transfer, even if `plan.link` has already found a module that waits.

### A change of bus
- A transfer finds a change of bus if the number differs from the last transfer's, or another mapper has ended a cycle on the bus since. With the same number, it also does if it can tell from the list that the bus was made with, the modules that have been plugged in or the cycles that have ended. A change interrupts every module, and drops an overrun's report. Another mapper's `begin_cycle` only reads the bus, so it's no change.
