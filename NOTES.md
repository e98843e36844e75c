# Notes

## Open questions about the spec
- **How is a module recognized?** The spec doesn't say. Here it's by an id that's set on the module, like a station address, together with its numbers of input and output bits. So moving a module, or swapping in a spare with the same id and sizes, needs no new layout. Two models with the same id and sizes can't be told apart.
- **Should the outputs of a module that comes back wait for an acknowledgment?** Here they don't: they follow the image again from the next end of a cycle. A program that must not restart a machine by itself has to latch that, and check `mapper.status` after both transfers, since a module may be missing for just one. Even then, it can't see a module that's pulled and put back between two transfers. The alternative is for the mapper to keep a module off until it's acknowledged, with the bus counting each time one is plugged in.
- **Should outputs turn off if cycles stop ending?** Here they don't: modules keep their outputs for as long as the program hangs, or abandons its cycles. The alternative is a watchdog, which needs a clock and a time limit.

## Rules that must always hold
1. An address shows or drives the module bit that the layout gives it, wherever that module is on the bus and whichever others are missing.
2. No output bit is driven from two places. A layout that would do that is refused.
3. An input that no module supplied in this cycle is marked invalid. It's never passed off as a reading.
4. An output that the layout doesn't drive is off, and so is every output of a module that it doesn't recognize.
5. Each cycle uses one layout from start to finish, and a refused replacement changes nothing. Checking one never stops the controller, whatever sizes it has.
6. A transfer never allocates or frees memory, even when the layout or the bus has just changed. Nor does it leave the system to supply a page: whatever it uses has been written beforehand.

## Other rules
- Two identical output assignments count as two places, and are refused.
- A layout may leave out a module or an address that the last one had.
- A new layout leaves the image's outputs as they are, so they reach their new modules in its first cycle.
- If several plans are staged before a cycle begins, the last one is used.
- Beginning a cycle before the last one has ended abandons that one. It sends nothing, so the modules keep their outputs.
- A module that's pulled in mid-cycle keeps its inputs valid until that cycle ends, since they were read at its start.
- An invalid input is 0 in `image.words`, and never its last reading.
- A field's lowest bit is at its lowest address, in the image and in a module.
- An image and a bus take all of their memory when they're made, even for bits that no layout uses.
- Until a plan has seen a bus, all of its modules have the status `missing`.
