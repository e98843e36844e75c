# Notes

## Open questions about the spec
None.

## Rules that must always hold
1. An address shows or drives the module bit that the layout gives it, wherever that module is on the bus and whichever others are missing. Only a force on that address puts another value in its place, and only rules 7 and 8 a safe state.
2. No output bit is driven from two places. A layout that would do that is refused.
3. An input that no module supplied in this cycle is marked invalid, even if it's forced. It's never passed off as a reading.
4. An output that the layout doesn't drive is off, and so is every output of a module that it doesn't recognize.
5. Each cycle uses one layout from start to finish, and a refused replacement changes nothing. Checking one never stops the controller, whatever sizes it has.
6. A transfer never allocates or frees memory, even when the layout or the bus has just changed. Nor does it leave the system to supply a page: whatever it uses has been written beforehand. The same goes for acknowledging, forcing and releasing, and for letting time pass.
7. After an interruption, a guarded module never follows the program again until it's acknowledged.
8. If no cycle ends within the time limit, outputs go to the safe states of the last cycle that did end.
9. A force changes no other address, and never changes what the program wrote in the image.
10. An address stays forced until it's released.
11. An acknowledgment never carries over to a bus with another number.
12. If a module trips, and stays plugged in and recognized, the next beginning of a cycle says so. This needs one mapper for each bus.

## Other rules
- Two models with the same id and sizes count as the same module.
- Two identical output assignments count as two places, and are refused.
- A layout may leave out a module or an address that the last one had.
- A new layout leaves the image's outputs as they are, so they reach their new modules in its first cycle.
- If several plans are staged before a cycle begins, the last one is used.
- Beginning a cycle before the last one has ended abandons that one. It sends nothing, so the modules keep their outputs.
- A module that's pulled in mid-cycle keeps its inputs valid until that cycle ends, since they were read at its start.
- An invalid input is 0 in `image.words`, and never its last reading.
- A field's lowest bit is at its lowest address, in the image and in a module.
- An image, a bus and a mapper take all of their memory when they're made, even for bits that no layout uses.
- Until a plan has seen a bus, all of its modules have the status `missing`.

### Safe states and the watchdog
- The safe state off is the same as giving none, so an input that has it isn't refused.
- Each end of a cycle gives every recognized module that cycle's safe states and limit, and restarts its timer. Beginning a cycle and staging a layout do neither.
- A module has no timer if the last end didn't recognize it or had no limit, or if it was plugged in since.
- When its timer reaches the limit, a module trips: its outputs take their safe states at once, with no call to the mapper. It stays tripped until a cycle ends.
- Each transfer that finds a recognized module tripped gives it the status `timed_out`. Unless it's guarded, that end sends it the image's outputs as usual.
- If an end finds a trip that no beginning has reported, the next beginning gives that module the status `timed_out` too, even under a replacement layout. That lasts until the following transfer, and changes no output or timer.
- That report is dropped if the module has been pulled since, or if the beginning doesn't recognize it or is on another bus. Another mapper's end looks like a change of bus, so it drops the report too.
- A trip that a beginning has reported is reported once more if, before a cycle ends, another beginning is on another bus or under a layout that doesn't list the module. A transfer has no room to remember more, and an extra alarm is safer than a lost one.

### Guards
- A guarded module that's recognized waits, unless this mapper has acknowledged it since its last interruption.
- A module is interrupted by being plugged in, even between two transfers, by tripping, and by any transfer that doesn't recognize it.
- A transfer interrupts every module if its bus's number differs from that of the mapper's last transfer. So does one on another bus with the same number, if the mapper can tell from the list that it was made with, the modules that have been plugged in or the cycles that have ended.
- A cycle that another mapper ends on the bus interrupts all of its modules. Another mapper's `begin_cycle` only reads the bus, so it interrupts nothing.
- Plugging or pulling other modules doesn't interrupt it, and nor does a replacement layout that still recognizes it.
- The cycle's layout decides what's guarded. A module that loses its guard runs. One that gains a guard waits, unless it has been acknowledged since its last interruption. Naming a guard twice is the same as once.
- Each end of a cycle sends a waiting module its safe states. Its status is `waiting`, unless it's `timed_out`. Its inputs stay valid with either status, and the image's outputs are left as the program wrote them.
- An acknowledgment is accepted only for a module whose status is `waiting`, and nothing is remembered for any other. It's accepted again for as long as that status lasts.
- None is accepted before a mapper's first transfer, even if `plan.link` has already found a module that waits.
- An acknowledgment takes effect when the next cycle begins. It's void if the module has been interrupted since the transfer that gave it that status.

### Forces
- An address can be forced even if the layout doesn't assign it, or its module isn't recognized. It counts as forced, and shows or drives nothing until a module stands behind it.
- A forced output only takes the place of what the program wrote. So a module that waits or trips has its safe states, whatever is forced, and gets the forced value when it runs again.
- The safe state `keep` holds a forced value that the module already has, like any other, even if the force is released while the module waits or is tripped.
- Forcing and releasing neither interrupt a module nor acknowledge it, and they restart no timer.
