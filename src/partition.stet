// Sorts the vertices of a graph into classes that no symmetry can mix.
//
// Nothing here depends on how the vertices are numbered. So a symmetry that takes one pinned vertex
// to another also takes each class that follows from the first to the same class of the second.
// Hashes only ever split classes or rule a match out, so a collision costs time and nothing else.

import splitmix

// An edge as one of its ends sees it. The label stands for its kind and its direction.
pub data Edge { label: u64, neighbor: u32 }

// Has the edges at each vertex.
pub type Graph = List<List<Edge>>

pub type Partition {
  // The vertices, sorted by class.
  pub readonly order: List<u32>,
  // Each vertex's class, which is named by where it starts in `order`.
  pub readonly classes: List<Size>,
  // A hash of how the classes were split. No symmetry connects partitions that differ in it.
  pub readonly trace: u64,
}
  where classes.size == order.size
    and order.all(vertex => vertex < classes.size)
    and classes.all(class => class < order.size)

// Starts with a class for each sort of vertex, and refines those.
pub fn Partition.new(graph: Graph, sorts: [u64]) -> Partition {
  var partition = Partition {
    order: List.filled_by(graph.size, vertex => u32(vertex)),
    classes: List.filled(graph.size, 0),
    trace: 0,
  }

  _ = partition.split(sorts)
  partition.refine(graph)
  partition
}

// Returns the partition that follows from giving this vertex a class of its own.
pub fn Partition.pinning(self, graph: Graph, pinned: u32) -> Partition {
  var partition = copy self
  _ = partition.split(List.filled_by(@order.size, vertex => u64(vertex == pinned)))
  partition.refine(graph)
  partition
}

// Returns the smallest class that has several vertices, which is the cheapest one to branch on.
// It's empty if every vertex has been told apart.
pub fn Partition.open_class(self) -> [u32] {
  var best_start = 0, best_end = 0, start = 0
  for end in 1..=@order.size {
    if end < @order.size and @classes[@order[end]] == start { continue }
    if end - start > 1 and (best_end == 0 or end - start < best_end - best_start) {
      (best_start, best_end) = (start, end)
    }

    start = end
  }

  @order[best_start..best_end]
}

// Splits classes until their members can't be told apart by the classes of their neighbors.
fn Partition.refine(edit self, graph: Graph) {
  var surroundings = List.filled(graph.size, u64(0))

  // Each round but the last adds a class.
  for _ in 0..graph.size {
    for vertex, edges in graph {
      var sum: u64 = 0
      for edge in edges {
        sum +%= splitmix.mix(edge.label +% u64(@classes[edge.neighbor]))
      }

      surroundings[vertex] = sum
    }

    if not @split(surroundings) { break }
  }
}

// Splits each class by its vertices' keys, and returns whether that made any new class.
fn Partition.split(edit self, keys: [u64]) -> Bool {
  require keys.size == @order.size

  var order = copy @order, classes = copy @classes, trace = @trace
  var has_split = false, class = 0, previous_key: u64 = 0
  order.sort_by(vertex => (classes[vertex], keys[vertex]))
  for at, vertex in order {
    key = keys[vertex]
    if classes[vertex] == at {
      class = at
    } else if key != previous_key {
      class = at
      has_split = true
    }

    classes[vertex] = class
    trace = splitmix.mix(trace +% u64(class)) ^ key
    previous_key = key
  }

  // allow(slow-guard): The check costs far less than the sort.
  self = Partition { order, classes, trace }
  has_split
}
