// Items that are grouped by a small number, such as the roads at each junction, in one flat list.

// Group k is items[starts[k]..starts[k + 1]].
pub data Groups<T> { starts: List<u32>, items: List<T> }

// Puts `item(i)` in group `key(i)`, for each i below `size`. Each group keeps that order.
pub inline fn Groups.of<T: Plain>(
  group_count: Size,
  size: Size,
  key: fn(Int) -> u32,
  item: fn(Int) -> T,
) -> Groups<T> {
  var starts = List.filled(group_count + 1, u32(0))
  if size == 0 { return Groups { starts, items: [] } }

  for i in 0..size { starts[key(i)] += 1 }
  for k in 0..group_count { starts[k + 1] += starts[k] }

  var items = List.filled(size, item(0))
  for i in reverse 0..size {
    edit start = starts[key(i)]
    start -= 1
    items[start] = item(i)
  }

  Groups { starts, items }
}

pub fn Groups.count<T: Plain>(self) -> Size { @starts.size - 1 }

pub inline fn Groups.group<T: Plain>(self, k: Int) -> [T] { @items[@starts[k]..@starts[k + 1]] }

expect Groups.of(3, 4, i => u32(2 - i % 2 * 2), i => i)
  == Groups { starts: [0, 2, 2, 4], items: [1, 3, 0, 2] }
