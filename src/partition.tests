import ./board { Board }

fn graph_of(board: Board) -> Graph {
  List.filled_by(board.cell_count, cell => {
    board.links
      .filter(link => link.from == cell)
      .map(link => Edge { label: 7, neighbor: u32(link.to) })
  })
}

fn refined(graph: Graph) -> Partition { Partition.new(graph, List.filled(graph.size, u64(0))) }

fn members(partition: Partition) -> List<List<Int>> {
  vertices = List.filled_by(partition.order.size, vertex => vertex)
  vertices.group_by(vertex => partition.classes[vertex]).values().sorted()
}

test "a square's corners, sides and center are told apart" {
  expect members(refined(graph_of(Board.grid(3, 3)))) == [[0, 2, 6, 8], [1, 3, 5, 7], [4]]
}

test "one class of each size is open, smallest first" {
  partition = Partition.new(List.filled(8, List<Edge>()), [1, 2, 1, 3, 3, 1, 4, 4])
  expect partition.class_count() == 4
  expect partition.open_classes().map(class => copy partition.members(class)) == [[3, 4], [0, 2, 5]]
}

test "a difference spreads along the whole board" {
  row = graph_of(Board.grid(7, 1))
  expect members(refined(row)) == [[0, 6], [1, 5], [2, 4], [3]]
  expect Partition.new(row, [1, 0, 0, 0, 0, 0, 0]).open_classes().is_empty()
}

test "a ring's cells look alike until one is pinned" {
  ring = graph_of(Board.ring(6))
  start = refined(ring)
  expect start.open_classes() == [0] and start.members(0) == [0, 1, 2, 3, 4, 5]
  expect members(start.pinning(ring, 0)) == [[0], [1, 5], [2, 4], [3]]
  expect start.pinning(ring, 0).pinning(ring, 1).open_classes().is_empty()
}

test "pinning two cells leaves the same trace only if they're alike" {
  square = graph_of(Board.grid(3, 3))
  start = refined(square)
  expect start.pinning(square, 0).trace == start.pinning(square, 8).trace
  expect start.pinning(square, 0).trace != start.pinning(square, 1).trace
}
