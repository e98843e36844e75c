# Reviews

## 2027-01-07, of 51a9104
I found one bug, which needs a mapper to change buses. I found none in forcing, or with one mapper on one bus.

### What I tried
Everything was called from a separate program, which added the package with `stet add`.
- README.md's example, and the demonstration.
- 20,000 random runs of 400 calls, against a new model of the rules in README.md and NOTES.md. They mixed twins, wrong sizes, reseating, replacements, plans linked to other buses, abandoned cycles, trips, acknowledgments and forces, with modules of 0 to 200 bits and images with no inputs or no outputs. Every bit, status and count agreed.
- 500 listings, run by a separate interpreter. Each gave the bits that the mapper did.
- The wording of refusals, with sizes up to 2^56, and writing to an image, a bus, a plan or a mapper behind their calls, which doesn't compile.
- Page faults in a process's very first cycle, in copies of a mapper and a plan, and among 5,000 strangers, with up to 300,000 modules. There were none.
- Ids that differ only in their high bits, which compile as fast as others. The benchmark before and after forcing was added, which this machine's noise couldn't tell apart.
- The limits that README.md and NOTES.md give for guards, safe states and forces.

### Bug: a guarded module starts on another bus, though that was built in another way
**Input.** `motor` is module 1 with 1 output, and `lamps` is module 2 with 8. The image has one output word and no inputs. The layout lists and guards both, and address 0 drives the motor. The program has set address 0.
1. Make bus A with `Bus.new([])`, and plug in the motor.
2. Make bus B with `Bus.new([])`, and plug in the motor and then the lamps.
3. With a new mapper, begin a cycle on A, and call `acknowledge(1)`.
4. Begin and end a cycle on B.

**The right answer.** B's motor is `waiting`, and its output is 0. NOTES.md says that a transfer on another bus interrupts a module, and rule 7 that it then waits. README.md, at that commit, excepts only buses that were "built in the same way", and says that their history includes how many modules were plugged in. These two have different modules, and different counts.

**What it did.** B's motor is `present`, and its output is 1, though nobody acknowledged it. With `Bus.new([motor])` and `Bus.new([motor, lamps])`, it waits as it should.

It also happens to buses that are already running. Give A and B a mapper each, and run 100 cycles on both. After the first cycle, acknowledge the motor on A, and only the lamps on B, so that B's motor is waiting. Then run one cycle of A's mapper on B. B's motor starts.

README.md now gives this wider limit. The owner accepted the narrower one when settling that a bus needs no identity, and may or may not accept this.

### For the owner to decide
NOTES.md gives each of these as a rule, and I saw each of them. They could still hurt someone.
1. **A released force can leave an output on, with no warning.** The program has an output off, whose safe state is `keep` and whose module is guarded. Force it on, run a cycle, let the module trip, and call `release_all()`. The output stays on for as long as the module waits, while `forced_count()` is 0, so a panel shows nothing forgotten.
2. **An output that's forced off comes on in a trip,** if its safe state is on. Someone who forced it off to work on it may not expect that.
3. **The safe state on isn't always on.** Plug in a second module with the same id as a running one. The next cycle turns all of its outputs off, and a hang leaves them off. They're also off if the module is reseated during a hang, or if the program hangs before its first cycle ends. That matters for a fan or an alarm.
4. **A replacement that drops a guard starts a waiting module at once,** with no acknowledgment. Leaving `guarded` out of the new layout is enough.
5. **A force that seems to do nothing can act later.** Force an output on while its module waits, or while its address is unassigned. It comes on with the acknowledgment, or with the layout that assigns it.
6. **A forced input is invalid if its module is missing or its address is unassigned,** though it counts as forced. This is the open question in NOTES.md.
