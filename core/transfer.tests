import random

fn compiled(spans: [Span]) -> Transfer {
  // No block has more bits than this, and a plan is proved to add no span that goes further.
  require spans.all(span => max(span.from, span.to) + span.width <= 1 << 56)

  var transfer = Transfer.new(spans.map(span => span.width))
  for slot, span in spans {
    transfer.add(span.from, span.to, span.width, proof_only(slot))
  }

  transfer.finish()
  transfer
}

fn span(from: Size, to: Size, width: Size) -> Span { Span { from, to, width } }

// Compares a transfer with a copy of one bit at a time, into a block that starts out as all ones.
fn expect_plain_result(spans: [Span], seed: Int) {
  var rng = random.new(seed)
  source_bits = spans.map(s => s.from + s.width).max() else 0
  from = List.filled_by(source_bits.ceil_div(64), _ => rng.next())
  size = (spans.map(s => s.to + s.width).max() else 0).ceil_div(64) + 1

  var expected = List.filled(size, u64(0)), covered = List.filled(size, u64(0))
  for s in spans {
    for i in 0..s.width {
      bit = (from[(s.from + i) / 64] >> ((s.from + i) % 64)) & 1
      expected[(s.to + i) / 64] |= bit << ((s.to + i) % 64)
      covered[(s.to + i) / 64] |= u64(1) << ((s.to + i) % 64)
    }
  }

  var to = List.filled(size, u64.max_value())
  transfer = compiled(spans)
  transfer.run(from, edit to)
  expect to == expected

  to.fill(u64.max_value())
  transfer.mark_destinations(edit to)
  expect to == covered
}

test "a span is carried, and fits its room, at every pair of alignments" {
  width = each(1, 2, 3, 4, 63, 64, 65, 127, 128, 200)
  for from in 0..64 {
    for to in 0..64 { expect_plain_result([span(from, to, width)], from * 64 + to) }
  }
}

// Whether a span has a gap before it, and whether its source follows the last one's.
type Piece { gap: u8?, from: u8?, width: u8 }

test "any spans give what a copy of each bit would" (pieces: List<Piece>, seed: Int) {
  var spans = List<Span>(), from = 0, to = 0
  for piece in pieces {
    to += piece.gap else 0
    if piece.from is some(start) { from = start }
    spans.push(span(from, to, piece.width))
    from += piece.width
    to += piece.width
  }

  expect_plain_result(spans, seed)
}

test "neighboring spans become one copy" {
  transfer = compiled(List.filled_by(1024, i => span(i + 69, i, 1)))
  expect transfer.listing("a", "b") == "b[0..16] = a[1..] shifted right 5\n"
}

test "bits that go the same distance share a move, even when they're interleaved" {
  spans = List.filled_by(64, i => span(if i % 2 == 0 { i } else { 63 + i }, i, 1))
  expect_plain_result(spans, 1)
  expect compiled(spans).listing("a", "b") == """
    b[0] |= a[0] rotated left 0, mask 0x5555555555555555
    b[0] |= a[1] rotated left 1, mask 0xaaaaaaaaaaaaaaaa

    """
}

test "a rebuilt transfer keeps none of its old steps" {
  var transfer = compiled([span(0, 0, 100)]), to = [u64(0); 2]
  transfer.clear()
  transfer.add(4, 0, 4, proof_only(0))
  transfer.finish()
  transfer.run([0xffaf, 0xffff], edit to)
  expect to == [0xa, 0] and transfer.step_count() == 1
}

// The source words are chosen so that some of them share a hash.
test "no two moves could have been one" (seed: Int) {
  var rng = random.new(seed)
  spans = List.filled_by(200, i => span(rng.below(8) * 128 * 64 + i, i, 1))
  expect_plain_result(spans, seed)
  transfer = compiled(spans)
  keys = transfer.steps.moves[..transfer.steps.move_count].map(
    move => (move.from, move.rotation, move.to)
  )
  expect Set.of(keys).size == keys.size
}
