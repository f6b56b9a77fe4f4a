// Lists for a core's own short-lived work.
//
// Each thread keeps the blocks that it frees, sorted by size. If every scan asked for its own
// sizes, those would add up to megabytes. So these lists come in just a few, and the part of one
// that's never used takes no memory.

const few_sizes = [64, 512, 2304, 8192, 32_768]

pub inline fn with_room<T: Plain>(size: Size) -> List<T> {
  claim result.size == 0

  var list = List<T>()
  list.reserve_exact(few_sizes.first_where(room => room >= size) else size)
  list
}

pub inline fn filled<T: Plain>(size: Size, value: T) -> List<T> {
  claim result.size == size and every item in result { identical(item, value) }

  var list = with_room<T>(size)
  list.grow_to(size, value)
  list
}
