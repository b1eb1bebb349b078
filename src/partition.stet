// Sorts the vertices of a graph into classes that no symmetry can mix.
//
// Nothing here depends on how the vertices are numbered. So a symmetry that takes one pinned vertex
// to another also takes each class that follows from the first to the same class of the second.
// Hashes only ever split classes or rule a match out, so a collision costs time and nothing else.

import splitmix

// An edge as one of its ends sees it. The label stands for its kind and its direction. An edge
// that joins three vertices, as a link and its owner do, has a third.
pub data Edge { label: u64, neighbor: u32, third: u32? = none }

// Has the edges at each vertex.
pub type Graph = List<List<Edge>>

pub type Partition {
  // The vertices, sorted by class.
  pub readonly order: List<u32>,
  // Each vertex's class, which is named by where it starts in `order`.
  pub readonly classes: List<Size>,
  // A hash of how the classes were split. No symmetry connects partitions that differ in it.
  pub readonly trace: u64,
}
  where classes.size == order.size
    and order.all(vertex => vertex < classes.size)
    and classes.all(class => class < order.size)

// Starts with a class for each sort of vertex, and refines those.
pub fn Partition.new(graph: Graph, sorts: [u64]) -> Partition {
  var partition = Partition {
    order: List.filled_by(graph.size, vertex => u32(vertex)),
    classes: List.filled(graph.size, 0),
    trace: 0,
  }

  _ = partition.split(sorts)
  partition.refine(graph)
  partition
}

// Returns the partition that follows from giving this vertex a class of its own.
pub fn Partition.pinning(self, graph: Graph, pinned: u32) -> Partition {
  var partition = copy self
  _ = partition.split(List.filled_by(@order.size, vertex => u64(vertex == pinned)))
  partition.refine(graph)
  partition
}

pub fn Partition.members(self, class: Size) -> [u32] {
  start = @order.partition_point(vertex => @classes[vertex] < class)
  rest = @order[start..]
  rest[..rest.partition_point(vertex => @classes[vertex] == class)]
}

pub fn Partition.class_count(self) -> Size { @sizes().count(size => size > 0) }

// Returns the first class of each size, smallest first, apart from those of a single vertex. It's
// empty if every vertex has been told apart.
pub fn Partition.open_classes(self) -> List<Size> {
  sizes = @sizes()
  var open = List<Size>()
  for class, size in sizes {
    if size > 1 { open.push(class) }
  }

  open.sort_by_int(class => sizes[class])
  open.dedup_by(class => sizes[class])
  open
}

// Has each class's size where that class starts, and 0 elsewhere.
fn Partition.sizes(self) -> List<Int> {
  var sizes = List.filled(@order.size, 0)
  for class in @classes { sizes[class] += 1 }
  sizes
}

// Splits classes until their members can't be told apart by the classes of their neighbors.
fn Partition.refine(edit self, graph: Graph) {
  var surroundings = List.filled(graph.size, u64(0))

  // Each round but the last adds a class.
  for _ in 0..graph.size {
    for vertex, edges in graph {
      var sum: u64 = 0
      for edge in edges {
        var seen = splitmix.mix(edge.label +% u64(@classes[edge.neighbor]))
        if edge.third is some(third) { seen = splitmix.mix(seen +% u64(@classes[third])) }
        sum +%= seen
      }

      surroundings[vertex] = sum
    }

    if not @split(surroundings) { break }
  }
}

// Splits each class by its vertices' keys, and returns whether that made any new class.
fn Partition.split(edit self, keys: [u64]) -> Bool {
  require keys.size == @order.size

  var order = copy @order, classes = copy @classes, trace = @trace
  var has_split = false, class = 0, previous_key: u64 = 0
  order.sort_by(vertex => (classes[vertex], keys[vertex]))
  for at, vertex in order {
    key = keys[vertex]
    if classes[vertex] == at {
      class = at
    } else if key != previous_key {
      class = at
      has_split = true
    }

    classes[vertex] = class
    trace = splitmix.mix(trace +% u64(class)) ^ key
    previous_key = key
  }

  // allow(slow-guard): The check costs far less than the sort.
  self = Partition { order, classes, trace }
  has_split
}
