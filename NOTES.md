# Notes

## Open questions about the spec
- **How is a module recognized?** The spec doesn't say. Here it's by an id that's set on the module, like a station address, together with its numbers of input and output bits. So moving a module, or swapping in a spare with the same id and sizes, needs no new layout. Two models with the same id and sizes can't be told apart.
- **Should the outputs of a module that comes back wait for an acknowledgment?** Here they don't: they follow the image again from the next end of a cycle. A program that must not restart a machine by itself has to latch that.

## Rules that must always hold
1. An address shows or drives the module bit that the layout gives it, wherever that module is on the bus and whichever others are missing.
2. No output bit is driven from two places. A layout that would do that is refused.
3. An input that no module supplied in this cycle is marked invalid. It's never passed off as a reading.
4. An output that the layout doesn't drive is off, and so is every output of a module that it doesn't recognize.
5. Each cycle uses one layout from start to finish, and a refused replacement changes nothing.
6. A transfer never allocates or frees memory, even when the layout or the bus has just changed.
