// A program that runs past its time limit leaves its outputs safe, and is told.

part of proved

// If the program hangs, the outputs go to the safe states of the last cycle that ended, just when
// its limit is reached. It makes no difference that another layout's cycle has begun since, or that
// a new module has shifted the others.
pub fn a_hang_leaves_outputs_safe(
  edit mapper: Mapper,
  edit image: Image,
  edit bus: Bus,
  take replacement: Plan,
  newcomer: Module,
  first_ms: u64,
  second_ms: u64,
) -> ProofOnly<Bool> {
  require image.shape == mapper.shape(), mapper.is_in_cycle
  claim result

  spec layout = mapper.layout()
  mapper.end_cycle(image, edit bus)
  spec was_fooled = mapper.is_fooled_by(bus)
  spec sent = bus

  bus.pass_time(first_ms)
  mapper.stage(replacement) catch _ {}
  mapper.begin_cycle(bus, edit image)
  bus.plug(0, newcomer)
  bus.pass_time(second_ms)

  spec is_late = layout.time_limit_ms is some(limit) and first_ms + second_ms >= limit
  proof_only(
    was_fooled or every a in layout.outputs {
      every at in 0..sent.modules.size {
        if is_recognized_at(layout, sent.modules, a.module, at) {
          every bit in a.bit..a.bit + a.width {
            bus.output_at(at + 1, bit)
              == if is_late {
                safe_value(a.safe_state, sent.output_at(at, bit))
              } else {
                sent.output_at(at, bit)
              }
          }
        }
      }
    }
  )
}

// Reports. The program's logic runs after a beginning, so that's where it has to hear of a trip.
// From here to the end of the file, `at` is the position of a module that's recognized by the cycle
// that starts its timer.

// The transfer that a mapper has just made on this bus recognized the module at a position.
spec fn recognizes(mapper: Mapper, bus: Bus, id: ModuleId, position: Int) -> Bool {
  not mapper.is_fooled_by(bus) and is_recognized_at(mapper.layout(), bus.modules, id, position)
}

// If the program hangs between cycles, the next beginning says so, and the one after that doesn't.
pub fn a_hang_between_cycles_is_reported_once(
  edit mapper: Mapper,
  edit image: Image,
  edit bus: Bus,
  take replacement: Plan,
  at: Size,
  hang_ms: u64,
) -> ProofOnly<Bool> {
  require image.shape == mapper.shape(), mapper.is_in_cycle, at < bus.modules.size
  require mapper.layout().time_limit_ms is some(limit) and hang_ms >= limit
  claim result

  id = bus.modules[at].id
  mapper.end_cycle(image, edit bus)
  spec had_timer = recognizes(mapper, bus, id, at)
  bus.pass_time(hang_ms)

  mapper.stage(replacement) catch _ {}
  mapper.begin_cycle(bus, edit image)
  spec has_stayed = had_timer and recognizes(mapper, bus, id, at)
  first_status = mapper.status(id)

  mapper.end_cycle(image, edit bus)
  spec has_stayed_to_end = has_stayed and recognizes(mapper, bus, id, at)
  mapper.begin_cycle(bus, edit image)
  proof_only(
    (not has_stayed or first_status == :timed_out)
      and (not has_stayed_to_end or mapper.is_fooled_by(bus) or mapper.status(id) != :timed_out)
  )
}

// If it overruns in mid-cycle, the next beginning says so too, and no reset is accepted. It makes
// no difference that the layout has been replaced, or that a new module has shifted the others.
pub fn an_overrun_is_reported(
  edit mapper: Mapper,
  edit image: Image,
  edit bus: Bus,
  take replacement: Plan,
  newcomer: Module,
  at: Size,
  first_ms: u64,
  second_ms: u64,
) -> ProofOnly<Bool> {
  require image.shape == mapper.shape(), mapper.is_in_cycle, at < bus.modules.size
  require mapper.layout().time_limit_ms is some(limit)
    and first_ms < limit
    and second_ms >= limit - first_ms
  claim result

  id = bus.modules[at].id
  mapper.end_cycle(image, edit bus)
  spec had_timer = recognizes(mapper, bus, id, at)
  bus.pass_time(first_ms)

  mapper.begin_cycle(bus, edit image)
  spec has_stayed = had_timer and recognizes(mapper, bus, id, at)
  bus.pass_time(second_ms)
  mapper.end_cycle(image, edit bus)
  spec has_stayed_to_end = has_stayed and recognizes(mapper, bus, id, at)

  mapper.stage(replacement) catch _ {}
  bus.plug(0, newcomer)
  mapper.begin_cycle(bus, edit image)
  spec is_owed = has_stayed_to_end and recognizes(mapper, bus, id, at + 1)
  prove not is_owed or mapper.status(id) == :timed_out
  accepted = mapper.acknowledge(id)
  proof_only(not is_owed or (mapper.status(id) == :timed_out and accepted == 0))
}
