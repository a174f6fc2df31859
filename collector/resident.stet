// Makes the heap's arrays, so that their memory is there from the start.

// Writes every item. `List.filled` gives the same list, but doesn't write one that's all zeros, so
// the system supplies each of its pages only when that's first used.
pub fn filled<T: Copy>(size: Size, item: T) -> List<T> {
  claim identical(result, List.filled(size, item))

  List.filled_by(size, _ => item)
}
