# Reviews

## 2027-01-07, of 51a9104
I found one bug, which needs a mapper to change buses. I found none in forcing, or with one mapper on one bus.

### What I tried
Everything was called from a separate program, which added the package with `stet add`.
- README.md's example, and the demonstration.
- 20,000 random runs of 400 calls, against a new model of the rules in README.md and NOTES.md. They mixed twins, wrong sizes, reseating, replacements, plans linked to other buses, abandoned cycles, trips, acknowledgments and forces, with modules of 0 to 200 bits and images with no inputs or no outputs. Every bit, status and count agreed.
- 500 listings, run by a separate interpreter. Each gave the bits that the mapper did.
- The wording of refusals, with sizes up to 2^56, and writing to an image, a bus, a plan or a mapper behind their calls, which doesn't compile.
- Page faults in a process's very first cycle, in copies of a mapper and a plan, and among 5,000 strangers, with up to 300,000 modules. There were none.
- Ids that differ only in their high bits, which compile as fast as others. The benchmark before and after forcing was added, which this machine's noise couldn't tell apart.
- The limits that README.md and NOTES.md give for guards, safe states and forces.

### Bug: a guarded module starts on another bus, though that was built in another way
**Input.** `motor` is module 1 with 1 output, and `lamps` is module 2 with 8. The image has one output word and no inputs. The layout lists and guards both, and address 0 drives the motor. The program has set address 0.
1. Make bus A with `Bus.new([])`, and plug in the motor.
2. Make bus B with `Bus.new([])`, and plug in the motor and then the lamps.
3. With a new mapper, begin a cycle on A, and call `acknowledge(1)`.
4. Begin and end a cycle on B.

**The right answer.** B's motor is `waiting`, and its output is 0. NOTES.md says that a transfer on another bus interrupts a module, and rule 7 that it then waits. README.md, at that commit, excepts only buses that were "built in the same way", and says that their history includes how many modules were plugged in. These two have different modules, and different counts.

**What it did.** B's motor is `present`, and its output is 1, though nobody acknowledged it. With `Bus.new([motor])` and `Bus.new([motor, lamps])`, it waits as it should.

It also happens to buses that are already running. Give A and B a mapper each, and run 100 cycles on both. After the first cycle, acknowledge the motor on A, and only the lamps on B, so that B's motor is waiting. Then run one cycle of A's mapper on B. B's motor starts.

README.md now gives this wider limit. The owner accepted the narrower one when settling that a bus needs no identity, and may or may not accept this.

### For the owner to decide
NOTES.md gives each of these as a rule, and I saw each of them. They could still hurt someone.
1. **A released force can leave an output on, with no warning.** The program has an output off, whose safe state is `keep` and whose module is guarded. Force it on, run a cycle, let the module trip, and call `release_all()`. The output stays on for as long as the module waits, while `forced_count()` is 0, so a panel shows nothing forgotten.
2. **An output that's forced off comes on in a trip,** if its safe state is on. Someone who forced it off to work on it may not expect that.
3. **The safe state on isn't always on.** Plug in a second module with the same id as a running one. The next cycle turns all of its outputs off, and a hang leaves them off. They're also off if the module is reseated during a hang, or if the program hangs before its first cycle ends. That matters for a fan or an alarm.
4. **A replacement that drops a guard starts a waiting module at once,** with no acknowledgment. Leaving `guarded` out of the new layout is enough.
5. **A force that seems to do nothing can act later.** Force an output on while its module waits, or while its address is unassigned. It comes on with the acknowledgment, or with the layout that assigns it.
6. **A forced input is invalid if its module is missing or its address is unassigned,** though it counts as forced. This is the open question in NOTES.md.

## 2027-01-07, second review, of 4c3cf93
The code is the same as in the review above. I found one bug, of the same kind as that one: it needs a mapper to change buses, and it's outside the limits that README.md now gives. I found none with one mapper on one bus.

### What I tried
Everything was called from separate programs. I didn't repeat the random runs.
- The edges of the three cases in which README.md says that a mapper can take one bus for another.
- Two mappers that share a bus, a mapper that's restarted, and a copy that takes over.
- Page faults with plans that come from another core, an isolated task or a constant, both by `stet build` and by `stet release`. There were none.
- A caller's release, and `stet prove deps`, which passed. A caller that has a `Bus` as a `const` couldn't be released, since one of the bus's claims wasn't proved for it. Making the bus at run time works.
- The guard cases below in a development build and in JavaScript, which gave the same answers.
- A field and forces that cross address 2^32, on a module that crosses that bit of the frame. The bits were right.
- Whether a plain cycle is still as fast. At 32 modules in order, it took 483 instructions before safe states, 526 before forces and 548 now, or at best 31, 33 and 34 ns. At 4 modules it took 18, 23 and 24 ns. The cost is fixed, and I don't count it as a bug.
- Rebuilding the steps for 4,096 modules, with bits that were reversed, byte-swapped, transposed or chosen to collide in a hash. The worst took 4.5 ms, which is within what README.md says. Plugging in 4,096 modules one at a time took 0.4 s, and 16,384 took 6 s.

### Bug: a guarded module starts on another bus, though the two mappers' counts differ
**Input.** `motor` is module 1 with 1 output. The image has one output word and no inputs. The layout lists and guards the motor, and address 0 drives it. The program has set address 0.
1. Make buses A and B, each with `Bus.new([motor])`, and give each a new mapper.
2. Run 100 cycles on each. Both motors are waiting.
3. Call `acknowledge(1)` on A's mapper, which accepts 1. B's mapper has accepted none.
4. Run one cycle of A's mapper on B.

**The right answer.** B's motor is `waiting`, and its output is 0, by rule 7 of NOTES.md. README.md excepts two running mappers only if they "have ended as many cycles and accepted as many acknowledgments". These have accepted 1 and 0. The ticket asks README.md to give the limits of telling two buses apart.

**What it did.** B's motor is `present`, and its output is 1. It's still on 50 cycles later, though nothing on B was ever acknowledged. If B has run 99 cycles and not 100, it waits as it should.

It also happens when the mappers have ended different numbers of cycles. Add `lamps`, which is module 2 with 8 outputs and a guard, to the layout and to both buses. Run 90 cycles on A, and then give it a new mapper, as a restart would. That one runs 10 cycles, and acknowledges the motor after its first. B's mapper runs 100, and acknowledges only the lamps after its first. Then run one cycle of A's new mapper on B. B's motor starts, though the counts are 10 and 100.

### For the owner to decide
These are in addition to the six above. I saw each of them, and each follows from README.md, NOTES.md or a public type.
1. **An output that's forced off can stay on.** Give a guarded module's output the safe state `keep`, let it trip while the output is on, and force that address off. It's still on 10 cycles later, while the mapper counts it as forced.
2. **Two mappers can't share a bus, even with separate modules.** Each one's `end_cycle` turns the other's outputs off and takes away their timers. After that, a hang leaves an output off whose safe state is on, while its own mapper still says `present`.
3. **A replacement that leaves out `time_limit_ms` turns the watchdog off,** with no refusal. An output was still on after a hang of 100 s.
4. **A replacement can switch a running guarded module on,** with no new acknowledgment. Move its output to an address that the program once set, and that drove nothing until then.
5. **A program can miss a trip.** If it overruns in mid-cycle, an unguarded module takes its safe states, and runs again at that cycle's end. Its status is `timed_out` only from that end to the next beginning, so logic that runs between `begin_cycle` and `end_cycle` always sees `present`.
6. **Some bad numbers in a replacement stop the controller before it can be refused.** A width of 0, a negative address or a shape of more than 2^50 words panics where the caller builds the layout. So a program that reads layouts from a file has to check those itself. README.md doesn't list them among the mistakes that panic.
7. **`plan.link` doesn't make a new plan's first cycle as fast as the others.** With 4,096 modules, it took 365 µs against 194 µs with every bit shuffled, and 92 µs against 39 µs in order and with protection. That's still less than the time that README.md says to allow for a change.
