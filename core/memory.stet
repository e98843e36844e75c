// Memory for transfers to use.

// Returns a list of `count` copies of an item, and writes each of them. For a long list of zeros,
// `List.filled` and `grow_to` only reserve addresses, and the system would allocate the pages when
// a transfer first used them. test/page_faults.py checks that this doesn't.
pub inline fn set_aside<T: Plain>(count: Size, item: T) -> List<T> {
  List.filled_by(count, _ => item)
}
