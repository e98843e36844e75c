// The compiled list of word copies, shifts and masks that carries bits from one block to another.
//
// A Transfer gets all of its memory when it's made. It can then be rebuilt and run any number of
// times without the heap.

import ./bits

const hash_count = 256

type Shift = u8 where it < 64

// Fills `count` whole words with the bits that start at bit `shift` of word `from`.
type WordCopy { from: Size, shift: Shift, to: Size, count: Size }

// Rotates word `from` to the left, and gives the bits that `mask` selects to word `to`.
type MaskedMove { from: Size, rotation: Shift, to: Size, mask: u64 }

// Consecutive bits of the source that go to consecutive bits of the destination.
type Span { from: Size = 0, to: Size = 0, width: Size = 0 }

// Only the first `copy_count` copies and `move_count` moves are in use.
pub type Transfer {
  copies: List<WordCopy>,
  copy_count: Size = 0,
  // In order of their destinations.
  moves: List<MaskedMove>,
  move_count: Size = 0,
  // The destination of the latest move with each hash. It only rules out searches, so an entry
  // that's left over from an earlier build does no harm.
  latest_by_hash: List<Size> = List.filled(hash_count, 0),
  // What has been added but isn't in the lists yet, because the next span may continue it.
  open: Span = Span {},
}

// Returns an empty transfer with room for spans of these widths, wherever they start.
pub fn Transfer.new(widths: [Size]) -> Transfer {
  // A span has at most two partial words, and each comes from at most two source words.
  most_moves = widths.sum(width => min(width, 4))
  most_copies = min(widths.size, widths.sum() / 64)
  Transfer {
    copies: List.filled(most_copies, WordCopy { from: 0, shift: 0, to: 0, count: 0 }),
    moves: List.filled(most_moves, MaskedMove { from: 0, rotation: 0, to: 0, mask: 0 }),
  }
}

// To rebuild a transfer, call `clear`, then `add` for each span, and then `finish`.
pub fn Transfer.clear(edit self) {
  @copy_count = 0
  @move_count = 0
  @open = Span {}
}

// Spans have to be added in order of their destinations, which can't overlap.
pub fn Transfer.add(edit self, from: Size, to: Size, width: Size) {
  require to >= @open.to + @open.width

  if from == @open.from + @open.width and to == @open.to + @open.width {
    @open.width += width
  } else {
    @compile(@open)
    @open = Span { from, to, width }
  }
}

pub fn Transfer.finish(edit self) {
  @compile(@open)
  @open = Span {}
}

fn Transfer.compile(edit self, span: Span) {
  var done: Size = 0
  while done < span.width {
    (from, to, left) = (span.from + done, span.to + done, span.width - done)
    if to % 64 == 0 and left >= 64 {
      count = left / 64
      @copies[@copy_count] = WordCopy { from: from / 64, shift: u8(from % 64), to: to / 64, count }
      @copy_count += 1
      done += count * 64
    } else {
      width = min(left, 64 - max(from % 64, to % 64))
      rotation = u8((to - from).floor_mod(64))
      mask = bits.low_mask(width) << (to % 64)
      @add_move(MaskedMove { from: from / 64, rotation, to: to / 64, mask })
      done += width
    }
  }
}

// Bits that go the same distance between the same two words share a move, even if they aren't
// neighbors.
fn Transfer.add_move(edit self, move: MaskedMove) {
  hash = (move.from * 67 + move.rotation) % hash_count
  if @latest_by_hash[hash] == move.to {
    // This is short, since a word has at most 64 moves.
    for i in reverse 0..@move_count {
      edit earlier = @moves[i]
      if earlier.to != move.to { break }
      if earlier.from == move.from and earlier.rotation == move.rotation {
        earlier.mask |= move.mask
        return
      }
    }
  }

  @latest_by_hash[hash] = move.to
  @moves[@move_count] = move
  @move_count += 1
}

// Overwrites all of `to`. A bit that no span covers becomes 0.
pub fn Transfer.run(self, from: [u64], edit to: [u64]) {
  to.fill(0)
  run_copies(@copies[..@copy_count], from, edit to)
  run_moves(@moves[..@move_count], from, edit to)
}

fn run_copies(copies: [WordCopy], from: [u64], edit to: [u64]) {
  for step in copies {
    edit words = to[step.to..step.to + step.count]
    if step.shift == 0 {
      words.copy_from(from[step.from..step.from + step.count])
    } else {
      copy_shifted(from[step.from..step.from + step.count + 1], step.shift, edit words)
    }
  }
}

inline fn copy_shifted(from: [u64], shift: Shift, edit to: [u64]) {
  require from.size == to.size + 1, shift > 0

  for i in 0..to.size { to[i] = (from[i] >> shift) | (from[i + 1] <<% (64 - shift)) }
}

// Each word is gathered in a register, so a move never waits to read back what the last one stored.
fn run_moves(moves: [MaskedMove], from: [u64], edit to: [u64]) {
  var word: u64 = 0, index = 0
  for move in moves {
    kept = if move.to == index { word } else { 0 }
    word = kept | (from[move.from].rotate_left(move.rotation) & move.mask)
    index = move.to
    to[index] = word
  }
}

pub fn Transfer.step_count(self) -> Size { @copy_count + @move_count }

// Returns a line for each step, in which the two blocks are called `from` and `to`.
pub fn Transfer.listing(self, from: Str, to: Str) -> Text {
  var text = ""
  for step in @copies[..@copy_count] {
    words = "{to}[{step.to}..{step.to + step.count}]"
    text.add("{words} = {from}[{step.from}..] shifted right {step.shift}\n")
  }

  for move in @moves[..@move_count] {
    source = "{from}[{move.from}] rotated left {move.rotation}"
    text.add("{to}[{move.to}] |= {source}, mask 0x{move.mask.hex(16)}\n")
  }

  text
}
