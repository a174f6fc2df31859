// Makes the heap's arrays, so that their memory is there from the start. The system supplies a page
// only when it's first written, so each array has to come from here, and have every item written.

// `List.filled` gives the same list, but doesn't write one that's all zeros.
pub fn filled<T: Copy>(size: Size, item: T) -> List<T> {
  claim identical(result, List.filled(size, item))

  filled_by(size, _ => item)
}

// For an array whose items differ. One that was only reserved, and grew later, wouldn't do.
pub inline fn filled_by<T>(size: Size, item_at: fn(Int) -> T) -> List<T> {
  List.filled_by(size, item_at)
}
