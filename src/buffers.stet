// Helpers for lists and arrays that are filled in place.

// Returns a scratch list's items at a new size. They're stale, so the caller has to overwrite them,
// which is quicker than pushing each one.
pub inline fn resized<T: Plain>(edit list: List<T>, size: Size, filler: T) -> edit [T] {
  list.grow_to(size, filler)
  list.truncate(size)
  list[..size]
}

pub fn array_of<T: Plain, n>(item_at: fn(Int) -> T) -> [T; n] {
  var items = [item_at(0); n]
  for index in 1..n { items[index] = item_at(index) }
  items
}
