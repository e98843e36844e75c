// The spec's promises in a customer's words, proved from the mapper's claims. They'd show a mistake
// in core/promises.stet, which the mapper's own proofs can't. Each part has the promises on one
// subject.

part proved/addresses, proved/guards, proved/trips, proved/forces

import ./core/bus { Bus, Module, ModuleId, safe_value }
import ./core/forces { force_at }
import ./core/image { Image }
import ./core/layout { Assignment, Layout, is_reordering, is_sound }
import ./core/mapper { Mapper }
import ./core/plan { Plan }
import ./core/promises {
  drives_outputs, holds_outputs, is_recognized_at, is_supplied, shows_inputs,
}
