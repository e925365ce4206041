// Why the grid's edges give the cells that are in the text.
part of input

// The first `found` edges are `start`, and the place after each comma from there up to `end`.
spec fn marks_commas(edges: [Size], found: Int, bytes: [u8], start: Int, end: Int) -> Bool {
  0 < found <= edges.size
    and edges[0] == start
    and edges[found - 1] <= end <= bytes.size
    and (every at in edges[found - 1]..end { bytes[at] != ',' })
    and every cell in 0..found - 1 { is_whole_cell(bytes, edges[cell], edges[cell + 1] - 1) }
}

spec fn is_whole_cell(bytes: [u8], start: Int, end: Int) -> Bool {
  0 <= start <= end < bytes.size
    and bytes[end] == ','
    and every at in start..end { bytes[at] != ',' }
}

proof fn edges_give_parts(edges: [Size], found: Int, bytes: [u8], start: Int, end: Int) {
  require marks_commas(edges, found, bytes, start, end)
  require found < edges.size, edges[found] == end + 1
  decreases found
  claim start <= end
  claim range_list(0, found).map(cell => between_edges(bytes, edges, cell))
    == bytes[start..end].parts(',')

  spec last = edges[found - 1]
  if found > 1 {
    edges_give_parts(edges, found - 1, bytes, start, last - 1)
    prove bytes[start..end] == bytes[start..last - 1] + [','] + bytes[last..end]
  }
}

// `stop` is where a simple row's line ending is, and that has `ending` bytes.
proof fn simple_row_ends(bytes: [u8], at: Int, stop: Int, ending: Int) {
  require 0 <= at <= stop <= bytes.size, every before in at..stop { not is_special(bytes[before]) }
  require ending == format.row_end(bytes, stop, false) - stop
  decreases stop - at
  claim format.row_end(bytes, at, false) == stop + ending

  if at < stop { simple_row_ends(bytes, at + 1, stop, ending) }
}
