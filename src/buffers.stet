// Returns a scratch list's items at a new size. They're stale, so the caller has to overwrite them,
// which is quicker than pushing each one.
pub inline fn resized<T: Plain>(edit list: List<T>, size: Size, filler: T) -> edit [T] {
  list.grow_to(size, filler)
  list.truncate(size)
  list[..size]
}
