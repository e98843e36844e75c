// Why a transfer's steps carry each bit from the source that its spans gave.
//
// `sources` has the source of each destination bit. Steps carry it up to `end` if no step takes a
// bit from anywhere else, and every bit before `end` that has a source has a step.

part of transfer

spec fn source_in(sources: [Int], bit: Int) -> Int {
  if 0 <= bit < sources.size { sources[bit] } else { -1 }
}

spec fn with_span(sources: [Int], from: Int, to: Int, width: Int) -> [Int] {
  opaque

  require to >= sources.size, width >= 0
  claim result.size == to + width
  claim every bit in 0..to + width {
    result[bit] == if bit >= to { from + bit - to } else { source_in(sources, bit) }
  }

  range_list(0, to + width)
    .map(bit => if bit >= to { from + bit - to } else { source_in(sources, bit) })
}

spec fn Span.is_in(self, sources: [Int]) -> Bool {
  every bit in @to..@to + @width { source_in(sources, bit) == @from + bit - @to }
}

spec fn WordCopy.covers(self, bit: Int) -> Bool { @to * 64 <= bit < (@to + @count) * 64 }

spec fn WordCopy.source(self, bit: Int) -> Int { @from * 64 + @shift + bit - @to * 64 }

spec fn WordCopy.is_right(self, sources: [Int], end: Int) -> Bool {
  @count > 0
    and (@to + @count) * 64 <= end
    and every bit in @to * 64..(@to + @count) * 64 { source_in(sources, bit) == @source(bit) }
}

spec fn MaskedMove.covers(self, bit: Int) -> Bool { has_bit(@mask, bit - @to * 64) }

spec fn MaskedMove.source(self, bit: Int) -> Int {
  @from * 64 + unrotated(bit - @to * 64, @rotation)
}

// Where bit k of a word was before it was rotated to the left.
spec fn unrotated(k: Int, rotation: Int) -> Int {
  if k >= rotation { k - rotation } else { k - rotation + 64 }
}

spec fn MaskedMove.is_right(self, sources: [Int], end: Int) -> Bool {
  @mask != 0 and @to * 64 < end and every bit in @to * 64..@to * 64 + 64 {
    if @covers(bit) { bit < end and source_in(sources, bit) == @source(bit) }
  }
}

// The move is right, and covers the bits from `start` to `end`.
spec fn MaskedMove.is_next(self, sources: [Int], start: Int, end: Int) -> Bool {
  @is_right(sources, end)
    and @to * 64 <= start < end <= @to * 64 + 64
    and every bit in start..end { @covers(bit) }
}

spec fn is_copied(copies: [WordCopy], bit: Int) -> Bool {
  any step in copies { step.covers(bit) }
}

spec fn is_moved(moves: [MaskedMove], bit: Int) -> Bool {
  any move in moves { move.covers(bit) }
}

spec fn are_in_order(moves: [MaskedMove]) -> Bool {
  every j in 0..moves.size {
    every i in 0..j { moves[i].to <= moves[j].to }
  }
}

spec fn Steps.carry(self, sources: [Int], end: Int) -> Bool {
  @latest_by_hash.size == hash_count
    and @copy_count <= @copies.size
    and @move_count <= @moves.size
    and lists_carry(@copies[..@copy_count], @moves[..@move_count], sources, end)
}

spec fn lists_carry(copies: [WordCopy], moves: [MaskedMove], sources: [Int], end: Int) -> Bool {
  opaque
  (every step in copies { step.is_right(sources, end) })
    and (every move in moves { move.is_right(sources, end) })
    and (every bit in 0..end {
      source_in(sources, bit) < 0 or is_copied(copies, bit) or is_moved(moves, bit)
    })
    // A move overwrites its word, unless the move before it had the same one.
    and are_in_order(moves)
    and every move in moves {
      every step in copies { not (step.to <= move.to < step.to + step.count) }
    }
}

// The lists have room for the steps that they hold, for those of an open span, and for spans of all
// the widths that are unused. A span needs at most four moves and one copy, and each move takes at
// least one of its bits, and each copy at least 64.
spec fn Steps.have_room(self, widths: [Size], open_width: Int, unused: [Size]) -> Bool {
  @moves.size == widths.sum(width => min(width, 4))
    and @copies.size == widths.sum(width => min(width, 64)) / 64
    and @move_count + min(open_width, 4) + unused.sum(width => min(width, 4)) <= @moves.size
    and @copy_count * 64 + min(open_width, 64) + unused.sum(width => min(width, 64))
      <= widths.sum(width => min(width, 64))
}

// A limit on the moves for the rest of a span.
spec fn moves_needed(from: Int, to: Int, left: Int) -> Int {
  in_this_word = min(left, 64 - to % 64)
  for_this_word = if from % 64 + in_this_word > 64 { 2 } else { 1 }
  min(
    left,
    if in_this_word == left and left < 64 {
      for_this_word
    } else if to % 64 == 0 {
      2
    } else {
      for_this_word + 2
    },
  )
}

// Building the steps.

proof fn Steps.still_carry(self, before: [Int], end: Int, after: [Int], new_end: Int) {
  require @carry(before, end), 0 <= end <= new_end
  require every bit in 0..end { source_in(after, bit) == source_in(before, bit) }
  require every bit in end..new_end { source_in(after, bit) < 0 }
  claim @carry(after, new_end)
}

proof fn carry_with_copy(before: Steps, after: Steps, step: WordCopy, sources: [Int]) {
  require before.carry(sources, step.to * 64), step.is_right(sources, (step.to + step.count) * 64)
  require after.latest_by_hash.size == hash_count
  require after.moves == before.moves, after.move_count == before.move_count
  require after.copy_count <= after.copies.size
  require after.copies[..after.copy_count] == before.copies[..before.copy_count] + [step]
  claim after.carry(sources, (step.to + step.count) * 64)
}

proof fn carry_with_shared_move(
  before: Steps,
  after: Steps,
  at: Int,
  move: MaskedMove,
  sources: [Int],
  start: Int,
  end: Int,
) {
  require before.carry(sources, start),
    move.is_next(sources, start, end),
    0 <= at < before.move_count

  earlier = before.moves[at]
  merged = MaskedMove { ..move, mask: earlier.mask | move.mask }

  require earlier == MaskedMove { ..move, mask: earlier.mask }
  require after.latest_by_hash.size == hash_count
  require after.copies == before.copies, after.copy_count == before.copy_count
  require after.move_count == before.move_count,
    after.moves == before.moves.with_item_at(at, merged)

  claim after.carry(sources, end)

  bits_of_or(earlier.mask, move.mask)
  prove earlier.is_right(sources, start)
}

// Running them.

spec fn WordCopy.is_inside(self, from_size: Int, to_size: Int) -> Bool {
  @to + @count <= to_size and (@from + @count) * 64 + @shift <= from_size * 64
}

proof fn bits_after_move(
  move: MaskedMove,
  from: [u64],
  before: [u64],
  after: [u64],
  sources: [Int],
  end: Int,
) {
  require move.is_right(sources, end), move.from < from.size, move.to < before.size

  moved = from[move.from].rotate_left(move.rotation) & move.mask

  require after == before.with_item_at(move.to, before[move.to] | moved)

  claim every bit in 0..after.size * 64 {
    bit_at(after, bit)
      == (bit_at(before, bit) or (move.covers(bit) and bit_at(from, source_in(sources, bit))))
  }

  bits_of_rotation(from[move.from], move.rotation)
}

proof fn bits_of_rotation(word: u64, rotation: Shift) {
  claim every k in 0..64 {
    has_bit(word.rotate_left(rotation), k) == has_bit(word, unrotated(k, rotation))
  } by bits
}

proof fn bits_of_or(a: u64, b: u64) {
  claim every k in 0..64 { has_bit(a | b, k) == (has_bit(a, k) or has_bit(b, k)) }
}
