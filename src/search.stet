// Finds every symmetry of a board, by pinning cells and backtracking.
//
// Cells and colors are the vertices of one graph. The search pins vertices until all are told
// apart, and then releases the pins, last first. For each pin it looks for one symmetry that takes
// that vertex to each other place. Every symmetry is a product of those, so few are searched for,
// and a board that has far too many is known long before they'd be listed.

import splitmix

import ./allowed { is_allowed, reverses_no_one_way_link }
import ./board { Link, Special }
import ./partition { Edge, Graph, Partition }
import ./rules { Rules, Symmetry }

// Says where each vertex goes. The cells come first, and the colors after them.
type Mapping = List<u32>

// Symmetries are numbered in 32 bits, and there's always the one that changes nothing.
pub type Count = Int where 1 <= it <= u32.max_value()

// Mappings laid end to end. One large block is given back when it's freed, and many small ones
// aren't.
type Mappings { count: Count, vertex_count: u32, images: List<u32> }

inline fn Mappings.image(self, mapping: Size, vertex: Size) -> u32 {
  @images[mapping * @vertex_count + vertex]
}

// Adds the mapping that does one of these and then `second`.
fn Mappings.add_product(edit self, first: Size, second: Mapping) {
  claim @count == old @count + 1

  for vertex in 0..@vertex_count { @images.push(second[@image(first, vertex)]) }
  @count += 1
}

// The partition before a pin, and the class whose first vertex is pinned.
type Level { partition: Partition, class: Size }

// The leaf follows from all of the path's pins, and tells every vertex apart.
type Search { rules: read Rules, graph: Graph, path: List<Level>, leaf: Partition }

// Has one symmetry for each way that the cells can be rearranged, and each keeps twins in
// their order. They're numbered from 0, which is the one that changes nothing.
pub type Group {
  pub readonly rules: read Rules,
  pub readonly size: Count,
  // A symmetry applies one mapping from each of these in turn, and its number has a digit for each.
  levels: List<Mappings>,
}

// Returns none if there are more than `limit`, or if it takes more pins than that to find them. A
// pin needs less memory than a symmetry does, so the limit bounds the search's memory too.
pub fn find_symmetries(rules: Rules, limit: u32) -> Group? {
  claim if result is some(group) { identical(group.rules, rules) }

  if limit == 0 { return none }
  search = try Search.new(rules, limit)
  var group = Group { rules, size: 1, levels: [] }, generators = List<Mapping>()
  for level in reverse 0..search.path.size {
    // So far, the group has the symmetries that leave this level's pin and the earlier ones alone.
    carriers = try search.carriers(level, edit generators, u32(limit / group.size))
    group.size *= carriers.count
    if carriers.count > 1 { group.levels.push(carriers) }
  }

  group
}

// Returns one of the symmetries, once it has passed the check.
pub fn Group.symmetry(self, number: Size) -> Symmetry {
  claim is_allowed(@rules.board, @rules.teams.size, result.renaming())
  claim reverses_no_one_way_link(@rules.board, result.renaming())

  vertex_count = @rules.board.cell_count + @rules.teams.size
  symmetry = symmetry_of(@rules, List.filled_by(vertex_count, vertex => @image(number, vertex)))
  if not @rules.allows(symmetry) { panic("a product of symmetries is a symmetry") }
  symmetry
}

// Returns where one of the symmetries sends a vertex, without working out the others.
pub fn Group.image(self, number: Size, vertex: Size) -> u32 {
  var image = u32(vertex), digits = number
  for carriers in @levels {
    image = carriers.image(digits % carriers.count, image)
    digits /= carriers.count
  }

  image
}

fn Search.new(rules: Rules, max_pins: u32) -> Search? {
  graph = graph_of(rules)
  var path = List<Level>(), partition = Partition.new(graph, sorts_of(rules))
  while best_pin(graph, partition) is some((class, next)) {
    decreases max_pins - path.size

    if path.size >= max_pins { return none }
    path.push(Level { partition, class })
    partition = next
  }

  Search { rules, graph, path, leaf: partition }
}

// Returns the open class whose pin tells the most vertices apart, and the partition that follows.
// The smallest would have the fewest branches. But if its pins tell little, as those of one line in
// a plane do, a wrong one isn't found out until every order of the rest has been tried.
fn best_pin(graph: Graph, partition: Partition) -> (Size, Partition)? {
  var best: (Size, Partition)? = none, most = 0
  for class in partition.open_classes() {
    next = partition.pinning(graph, partition.members(class)[0])
    count = next.class_count()
    if count > most { (best, most) = (some((class, next)), count) }
  }

  best
}

// Returns a symmetry for each place that this level's pin can go to while the earlier pins stay, or
// none if there are more than `limit`. Those that had to be searched for join the generators.
fn Search.carriers(self, level: Size, edit generators: List<Mapping>, limit: u32) -> Mappings? {
  require level < @path.size

  Level { partition, class } = @path[level]
  targets = partition.members(class)
  var carriers = Mappings {
    count: 1,
    vertex_count: u32(@graph.size),
    images: identity(u32(@graph.size)),
  }

  carriers.images.reserve(min(targets.size, limit) * @graph.size)

  // Says which carrier takes the pin to each place that's been reached.
  var reached = Map.of_pairs([(targets[0], Size(0))])
  for target in targets {
    if reached.has(target) { continue }
    generators.push(@complete(level + 1, partition.pinning(@graph, target)) else continue)

    // Products of the generators reach many more places, with no search.
    var waiting = reached.keys()
    while waiting.pop() is some(place) {
      decreases max(limit - carriers.count, 0) + waiting.size

      for generator in generators {
        if reached.has(generator[place]) { continue }
        if carriers.count >= limit { return none }
        reached[generator[place]] = carriers.count
        carriers.add_product(reached[place], generator)
        waiting.push(generator[place])
      }
    }
  }

  carriers
}

// Returns a symmetry that takes the path's partition at this level to the given one, if any does.
// allow(deep-input): It goes one call deeper for each pin, and no vertex is pinned twice.
fn Search.complete(self, level: Size, partition: Partition) -> Mapping? {
  decreases @path.size - level

  if level >= @path.size {
    if partition.trace != @leaf.trace { return none }
    mapping = @leaf.classes.map(class => partition.order[class])
    return if @rules.allows(symmetry_of(@rules, mapping)) { mapping } else { none }
  }

  if partition.trace != @path[level].partition.trace { return none }
  for target in partition.members(@path[level].class) {
    if @complete(level + 1, partition.pinning(@graph, target)) is some(mapping) { return mapping }
  }

  none
}

inline fn symmetry_of(rules: Rules, mapping: Mapping) -> Symmetry {
  cell_count = rules.board.cell_count
  Symmetry {
    cells: copy mapping[..cell_count],
    colors: mapping[cell_count..].map(vertex => u32(Int(vertex) - cell_count)),
  }
}

fn identity(size: u32) -> Mapping { List.filled_by(size, vertex => u32(vertex)) }

type Role =
  | link_out
  | link_in
  | one_way_out
  | one_way_in
  | special_square
  | owned_square
  | same_side

// A special square has an edge to the color that owns it, or else to itself. A link's owner is
// in the same edge as both of its cells, or else refining couldn't tell whose link goes where.
fn graph_of(rules: Rules) -> Graph {
  board = rules.board
  var graph = List.filled(board.cell_count + rules.teams.size, List<Edge>())

  // The sets drop repeats, which would make a cell look unlike its equals.
  var specials = Set<Special>()
  for link in rules.links {
    arrow = Link { ..link, is_two_way: false }
    if link.is_two_way and rules.links.has(arrow) { continue }
    (outward, inward) = if rules.is_one_way(arrow) {
      (Role.one_way_out, Role.one_way_in)
    } else {
      (Role.link_out, Role.link_in)
    }

    third = link.owner.map(color => u32(board.cell_count + color))
    graph[link.from].push(edge(outward, link.kind, u32(link.to), third))
    graph[link.to].push(edge(inward, link.kind, u32(link.from), third))
    if third is some(owner) {
      graph[owner].push(edge(outward, link.kind, u32(link.to), u32(link.from)))
    }
  }

  for special in board.specials {
    if not specials.add(special) { continue }
    owner = if special.owner is some(color) { board.cell_count + color } else { special.cell }
    graph[special.cell].push(edge(:special_square, special.kind, u32(owner)))
    graph[owner].push(edge(:owned_square, special.kind, u32(special.cell)))
  }

  // These keep a side together. Its colors are all of different sorts, so they keep their kinds
  // too.
  for side in board.sides {
    first = board.cell_count + side[0]
    for color in side[1..] {
      graph[first].push(edge(:same_side, 0, u32(board.cell_count + color)))
      graph[board.cell_count + color].push(edge(:same_side, 0, u32(first)))
    }
  }

  graph
}

fn edge(role: Role, kind: Int, neighbor: u32, third: u32? = none) -> Edge {
  Edge { label: splitmix.mix(splitmix.mix(u64.wrap(kind)) +% u64(Int(role))), neighbor, third }
}

// All cells are of one sort. A color's sort is its team, or its kind if it's in a side, and its
// player's place among its twins. So the search never swaps twins. That would multiply the
// symmetries by a factorial, and sorting a position's twins does the same job.
fn sorts_of(rules: Rules) -> List<u64> {
  var places = List<Int>()
  for twin in rules.previous_twins() {
    places.push(if twin is some(number) { places[number] + 1 } else { 0 })
  }

  // A color in a side has a team to itself, so the first side's teams can stand for the kinds.
  board = rules.board
  var teams = copy rules.teams
  for side in board.sides {
    for kind, color in side { teams[color] = rules.teams[board.sides[0][kind]] }
  }

  var sorts = List.filled(board.cell_count + teams.size, u64(0))
  for color, player in rules.players() {
    number = player.min() else panic("a player has a color")
    sorts[board.cell_count + color] = u64(1 + teams[color] * teams.size + places[number])
  }

  sorts
}
