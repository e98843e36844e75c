// The compiled list of word copies, shifts and masks that carries bits from one block to another.
//
// A Transfer gets all of its memory when it's made. It can then be rebuilt and run any number of
// times without the heap.

part proofs/transfer

import ./bits { bit_at }
import ./memory { set_aside }

const hash_count = 256

type Shift = u8 where it < 64

// Fills `count` whole words with the bits that start at bit `shift` of word `from`.
type WordCopy { from: Size, shift: Shift, to: Size, count: Size }

// Rotates word `from` to the left, and gives the bits that `mask` selects to word `to`.
type MaskedMove { from: Size, rotation: Shift, to: Size, mask: u64 }

// Consecutive bits of the source that go to consecutive bits of the destination.
type Span { from: Size = 0, to: Size = 0, width: Size = 0 }

// Only the first `copy_count` copies and `move_count` moves are in use.
type Steps {
  copies: List<WordCopy>,
  copy_count: Size = 0,
  // In order of their destinations.
  moves: List<MaskedMove>,
  move_count: Size = 0,
  // The destination of the latest move with each hash. It only rules out searches, so an entry
  // that's left over from an earlier build does no harm.
  latest_by_hash: List<Size> = set_aside(hash_count, 0),
}

pub type Transfer {
  steps: Steps,
  // What has been added but has no steps yet, because the next span may continue it.
  open: Span = Span {},
  // For each destination bit up to the end of the last span, its source bit, or -1 in a gap.
  sources: ProofOnly<List<Int>> = proof_only([]),
  // The widths that it was made for, and the same list with 0 for each that's been used.
  pub readonly widths: ProofOnly<List<Size>>,
  pub readonly unused: ProofOnly<List<Size>>,
}
  claim @sources.size == @open.to + @open.width and @open.is_in(@sources)
  claim @steps.carry(@sources, @open.to)
  claim @open.from + @open.width <= 1 << 56 and @open.to + @open.width <= 1 << 56
  claim @steps.have_room(@widths, @open.width, @unused)

// The source bit that the spans give to a destination bit, or -1 if they give it none.
pub spec fn Transfer.source(self, to: Int) -> Int { source_in(@sources, to) }

// Where the last span's destination ends.
pub spec fn Transfer.end(self) -> Int { @sources.size }

// This transfer is an earlier one with one more span.
pub spec fn Transfer.adds_to(self, earlier: Transfer, from: Int, to: Int, width: Int) -> Bool {
  @end() == to + width and every bit in 0..@end() {
    @source(bit) == if bit >= to { from + bit - to } else { earlier.source(bit) }
  }
}

// Its spans are inside a source and a destination of these sizes, in words.
pub spec fn Transfer.stays_inside(self, from_size: Int, to_size: Int) -> Bool {
  @end() <= to_size * 64 and every bit in 0..@end() { @source(bit) < from_size * 64 }
}

pub spec fn Transfer.is_finished(self) -> Bool { @open.width == 0 }

// Returns an empty transfer with room for spans of these widths, wherever they start.
pub fn Transfer.new(widths: [Size]) -> Transfer {
  claim result.end() == 0 and result.is_finished()
  claim result.widths == widths

  // A span has at most two partial words, and each comes from at most two source words.
  most_moves = widths.sum(width => min(width, 4))

  // Neighboring spans that are joined have at most one copy, and only if they fill a word.
  most_copies = widths.sum(width => min(width, 64)) / 64
  steps = Steps {
    copies: set_aside(most_copies, WordCopy { from: 0, shift: 0, to: 0, count: 0 }),
    moves: set_aside(most_moves, MaskedMove { from: 0, rotation: 0, to: 0, mask: 0 }),
  }

  Transfer { steps, widths: proof_only(widths), unused: proof_only(widths) }
}

// To rebuild a transfer, call `clear`, then `add` for each span, and then `finish`.
pub fn Transfer.clear(edit self) {
  claim @end() == 0 and @unused == @widths

  @steps.copy_count = 0
  @steps.move_count = 0
  @open = Span {}
  @sources = proof_only([])
  @unused = @widths
}

// Spans have to be added in order of their destinations, which can't overlap. Each uses up one of
// the widths that the transfer was made for, and `slot` is its index.
pub fn Transfer.add(edit self, from: Size, to: Size, width: Size, slot: ProofOnly<Size>) {
  require to >= @open.to + @open.width
  proved require from + width <= 1 << 56, to + width <= 1 << 56
  proved require slot < @unused.size, width <= @unused[slot]
  claim @adds_to(old self, from, to, width)
  claim @unused == (old @unused).with_item_at(slot, 0)
  claim never panics

  spec before = @sources
  spec after = with_span(before, from, to, width)
  if from == @open.from + @open.width and to == @open.to + @open.width {
    @open.width += width
  } else {
    @steps.compile(@open, @sources)

    // The bits in the gap before the new span have no source, so they need no steps.
    proof @steps.still_carry(before, before.size, after, to)
    @open = Span { from, to, width }
  }

  @sources = proof_only(after)
  @unused = proof_only(@unused.with_item_at(slot, 0))
}

pub fn Transfer.finish(edit self) {
  claim @is_finished() and @end() == (old self).end()
  claim every bit in 0..@end() { @source(bit) == (old self).source(bit) }
  claim never panics

  @steps.compile(@open, @sources)
  @open = Span { to: @open.to + @open.width }
}

fn Steps.compile(edit self, span: Span, sources: ProofOnly<List<Int>>) {
  proved require span.is_in(sources), @carry(sources, span.to)
  proved require span.from + span.width <= 1 << 56, span.to + span.width <= 1 << 56
  proved require @move_count + min(span.width, 4) <= @moves.size
  proved require span.width < 64 or @copy_count < @copies.size
  claim @carry(sources, span.to + span.width)
  claim @move_count <= old @move_count + min(span.width, 4)
  claim @copy_count <= old @copy_count + min(span.width / 64, 1)
  claim @moves.size == old @moves.size and @copies.size == old @copies.size
  claim never panics

  var done: Size = 0
  while done < span.width {
    invariant done <= span.width and @carry(sources, span.to + done)
    invariant @moves.size == old @moves.size and @copies.size == old @copies.size
    invariant @move_count + moves_needed(span.from + done, span.to + done, span.width - done)
      <= old @move_count + min(span.width, 4)
    invariant @copy_count + min((span.width - done) / 64, 1)
      <= old @copy_count + min(span.width / 64, 1)

    (from, to, left) = (span.from + done, span.to + done, span.width - done)
    if to % 64 == 0 and left >= 64 {
      count = left / 64
      @add_copy(WordCopy { from: from / 64, shift: u8(from % 64), to: to / 64, count }, sources)
      done += count * 64
    } else {
      width = min(left, 64 - max(from % 64, to % 64))
      move = MaskedMove.new(from, to, width, sources)
      @add_move(move, sources, proof_only(to), proof_only(to + width))
      done += width
    }
  }
}

inline fn Steps.add_copy(edit self, step: WordCopy, sources: ProofOnly<List<Int>>) {
  spec end = (step.to + step.count) * 64
  proved require @carry(sources, step.to * 64), step.is_right(sources, end)
  claim @carry(sources, end)

  @copies[@copy_count] = step
  @copy_count += 1
  proof carry_with_copy(old self, self, step, sources)
}

// Returns the move for some bits that are in one word at each end.
inline fn MaskedMove.new(
  from: Int,
  to: Int,
  width: Int,
  sources: ProofOnly<List<Int>>,
) -> MaskedMove {
  proved require from >= 0, to >= 0, width > 0, max(from % 64, to % 64) + width <= 64
  proved require every bit in to..to + width { source_in(sources, bit) == from + bit - to }
  claim result.is_right(sources, to + width) and result.to == to / 64
  claim every bit in to..to + width { result.covers(bit) }

  rotation = u8((to - from).floor_mod(64))
  mask = bits.low_mask(width) << (to % 64)
  proof bits.bits_of_left_shift(bits.low_mask(width), to % 64)
  prove mask == bits.low_mask(width) <<% (to % 64)
  prove has_bit(mask, to % 64)
  MaskedMove { from: from / 64, rotation, to: to / 64, mask }
}

// Bits that go the same distance between the same two words share a move, even if they aren't
// neighbors.
fn Steps.add_move(
  edit self,
  move: MaskedMove,
  sources: ProofOnly<List<Int>>,
  start: ProofOnly<Int>,
  end: ProofOnly<Int>,
) {
  proved require @carry(sources, start), move.is_next(sources, start, end)
  proved require @move_count < @moves.size
  claim @carry(sources, end)
  claim @move_count <= old @move_count + 1 and @moves.size == old @moves.size
  claim never panics

  hash = (move.from * 67 + move.rotation) % hash_count
  if @latest_by_hash[hash] == move.to {
    // This is short, since a word has at most 64 moves.
    for i in reverse 0..@move_count {
      earlier = @moves[i]
      if earlier.to != move.to { break }
      if earlier.from == move.from and earlier.rotation == move.rotation {
        @moves[i].mask |= move.mask
        proof carry_with_shared_move(old self, self, i, move, sources, start, end)
        return
      }
    }
  }

  @latest_by_hash[hash] = move.to
  @moves[@move_count] = move
  @move_count += 1
}

// Overwrites all of `to`. A bit that no span covers becomes 0.
pub fn Transfer.run(self, from: [u64], edit to: [u64]) {
  proved require @is_finished(), @stays_inside(from.size, to.size)
  claim every bit in 0..to.size * 64 { bit_at(to, bit) == bit_at(from, @source(bit)) }
  claim never panics

  to.fill(0)
  run_copies(@steps.copies[..@steps.copy_count], from, edit to, @sources, proof_only(@open.to))
  run_moves(@steps.moves[..@steps.move_count], from, edit to, @sources, proof_only(@open.to))
}

fn run_copies(
  copies: [WordCopy],
  from: [u64],
  edit to: [u64],
  sources: ProofOnly<List<Int>>,
  end: ProofOnly<Int>,
) {
  proved require every step in copies {
    step.is_right(sources, end) and step.is_inside(from.size, to.size)
  }

  claim never panics
  claim every bit in 0..to.size * 64 {
    bit_at(to, bit)
      == if is_copied(copies, bit) {
        bit_at(from, source_in(sources, bit))
      } else {
        bit_at(old to, bit)
      }
  }

  claim every word in 0..to.size {
    to[word] == (old to)[word] or any step in copies { step.to <= word < step.to + step.count }
  }

  for step in copies { step.run(from, edit to) }
}

inline fn WordCopy.run(self, from: [u64], edit to: [u64]) {
  proved require @is_inside(from.size, to.size)
  claim never panics
  claim every bit in 0..to.size * 64 {
    bit_at(to, bit) == if @covers(bit) { bit_at(from, @source(bit)) } else { bit_at(old to, bit) }
  }

  claim every word in 0..to.size { to[word] == (old to)[word] or @to <= word < @to + @count }

  edit words = to[@to..@to + @count]
  if @shift == 0 {
    words.copy_from(from[@from..@from + @count])
  } else {
    copy_shifted(from[@from..@from + @count + 1], @shift, edit words)
  }
}

inline fn copy_shifted(from: [u64], shift: Shift, edit to: [u64]) {
  require from.size == to.size + 1, shift > 0
  claim every bit in 0..to.size * 64 { bit_at(to, bit) == bit_at(from, bit + shift) }

  for i in 0..to.size { to[i] = (from[i] >> shift) | (from[i + 1] <<% (64 - shift)) }
}

// Each word is gathered in a register, so a move never waits to read back what the last one stored.
fn run_moves(
  moves: [MaskedMove],
  from: [u64],
  edit to: [u64],
  sources: ProofOnly<List<Int>>,
  end: ProofOnly<Int>,
) {
  proved require are_in_order(moves)
  proved require every move in moves {
    move.is_right(sources, end) and move.from < from.size and move.to < to.size and to[move.to] == 0
  }

  claim never panics

  claim every bit in 0..to.size * 64 {
    bit_at(to, bit)
      == if is_moved(moves, bit) {
        bit_at(from, source_in(sources, bit))
      } else {
        bit_at(old to, bit)
      }
  }

  var word: u64 = 0, index = 0
  for at, move in moves {
    invariant if at == 0 {
      word == 0 and index == 0 and to == old to
    } else {
      index == moves[at - 1].to and index < to.size and word == to[index]
    }

    invariant every bit in 0..to.size * 64 {
      bit_at(to, bit)
        == if is_moved(moves[..at], bit) {
          bit_at(from, source_in(sources, bit))
        } else {
          bit_at(old to, bit)
        }
    }

    kept = if move.to == index { word } else { 0 }
    spec before = to
    word = kept | (from[move.from].rotate_left(move.rotation) & move.mask)
    index = move.to
    to[index] = word

    // The store loses nothing, since the word was either 0 or still in the register.
    prove kept == before[index]
    proof bits_after_move(move, from, before, to, sources, end)
  }
}

// Overwrites all of `to`, with a 1 for each bit that a span covers.
pub fn Transfer.mark_destinations(self, edit to: [u64]) {
  proved require @is_finished(), @end() <= to.size * 64
  claim every bit in 0..to.size * 64 { bit_at(to, bit) == (@source(bit) >= 0) }
  claim never panics

  to.fill(0)
  mark_copies(@steps.copies[..@steps.copy_count], edit to)
  mark_moves(@steps.moves[..@steps.move_count], edit to)
}

fn mark_copies(copies: [WordCopy], edit to: [u64]) {
  proved require every step in copies { step.to + step.count <= to.size }
  claim every bit in 0..to.size * 64 {
    bit_at(to, bit) == (is_copied(copies, bit) or bit_at(old to, bit))
  }

  claim never panics

  for step in copies { step.mark(edit to) }
}

inline fn WordCopy.mark(self, edit to: [u64]) {
  proved require @to + @count <= to.size
  claim every bit in 0..to.size * 64 { bit_at(to, bit) == (@covers(bit) or bit_at(old to, bit)) }

  to[@to..@to + @count].fill(u64.max_value())
}

fn mark_moves(moves: [MaskedMove], edit to: [u64]) {
  proved require every move in moves { move.to < to.size }
  claim every bit in 0..to.size * 64 {
    bit_at(to, bit) == (is_moved(moves, bit) or bit_at(old to, bit))
  }

  claim never panics

  for move in moves { to[move.to] |= move.mask }
}

pub fn Transfer.step_count(self) -> Size { @steps.copy_count + @steps.move_count }

// Returns a line for each step, in which the two blocks are called `from` and `to`.
pub fn Transfer.listing(self, from: Str, to: Str) -> Text {
  var text = ""
  for step in @steps.copies[..@steps.copy_count] {
    words = "{to}[{step.to}..{step.to + step.count}]"
    text.add("{words} = {from}[{step.from}..] shifted right {step.shift}\n")
  }

  for move in @steps.moves[..@steps.move_count] {
    source = "{from}[{move.from}] rotated left {move.rotation}"
    text.add("{to}[{move.to}] |= {source}, mask 0x{move.mask.hex(16)}\n")
  }

  text
}
