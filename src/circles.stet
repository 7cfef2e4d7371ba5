// Sorts people into circles, by joining two at a time. This is a union-find. The one in the graph
// library claims nothing, so nothing could be proved of who is kin if this used it.

// People have the same number if they're in one circle. Anyone who has none is alone.
pub type Numbering = Map<Text, Size>

pub spec fn share_a_number(numbers: Numbering, a: Text, b: Text) -> Bool {
  a == b or (numbers.has(a) and numbers.get(a) == numbers.get(b))
}

// Each circle is a tree. `links` leads toward its root, and `roots` is where that would end.
type Forest { links: List<Size> = [], roots: ProofOnly<List<Size>> = proof_only([]) }
  claim @roots.size == @links.size
  claim every node, link in @links { link <= node and @roots[link] == @roots[node] }
  claim every node, link in @links {
    if link == node { @roots[node] == node }
  }
  claim every root in @roots { root < @links.size }

fn Forest.plant(edit self) -> Size {
  claim result == old @links.size and @roots == old @roots + [result]

  node = @links.size
  @links.push(node)
  @roots = proof_only(@roots + [node])
  node
}

// Halves the path as it goes, so that later calls are quick.
fn Forest.root(edit self, start: Size) -> Size {
  require start < @links.size
  claim @roots == old @roots and result == @roots[start] and @links[result] == result

  var node = start
  while @links[node] != node {
    @links[node] = @links[@links[node]]
    node = @links[node]
  }

  node
}

fn Forest.graft(edit self, a: Size, b: Size) {
  require a < @links.size, b < @links.size
  claim @roots.size == (old @roots).size
  claim every node, was in old @roots {
    (first, second) = ((old @roots)[a], (old @roots)[b])
    @roots[node] == if was == first or was == second { min(first, second) } else { was }
  }

  first = @root(a)
  second = @root(b)
  (kept, joining) = (min(first, second), max(first, second))
  @links[joining] = kept
  @roots = proof_only(@roots.map(root => if root == joining { kept } else { root }))
}

pub type Circles { nodes: Map<Text, Size>, forest: Forest }
  claim every _, node in @nodes { node < @forest.links.size }

spec fn Circles.circle(self, name: Text) -> Size? { @forest.roots.get(try @nodes.get(name)) }

pub spec fn Circles.has(self, name: Text) -> Bool { @nodes.has(name) }

pub spec fn Circles.are_joined(self, a: Text, b: Text) -> Bool {
  a == b or (@circle(a) is not none and @circle(a) == @circle(b))
}

pub fn Circles.new() -> Circles {
  claim every name: Text { not result.has(name) }
  claim every a: Text, b: Text { result.are_joined(a, b) == (a == b) }

  Circles { nodes: Map(), forest: Forest {} }
}

fn Circles.node(edit self, name: Text) -> Size {
  claim @nodes.get(name) == result
  claim every other, node in old @nodes { @nodes.get(other) == node }
  claim every a: Text, b: Text { @are_joined(a, b) == (old self).are_joined(a, b) }

  if @nodes.get(name) is some(node) { return node }
  node = @forest.plant()
  @nodes[name] = node
  node
}

pub fn Circles.join(edit self, first: Text, second: Text) {
  claim every name: Text {
    @has(name) == ((old self).has(name) or name == first or name == second)
  }

  // Their two circles become one, and no other changes.
  claim every a: Text, b: Text {
    @are_joined(a, b)
      == ((old self).are_joined(a, b)
        or ((old self).are_joined(a, first) and (old self).are_joined(second, b))
        or ((old self).are_joined(a, second) and (old self).are_joined(first, b)))
  }

  first_node = @node(first)
  second_node = @node(second)
  @forest.graft(first_node, second_node)
}

pub fn Circles.into_numbering(take self) -> Numbering {
  claim every name, _ in result { (old self).has(name) }
  claim every a: Text, b: Text { share_a_number(result, a, b) == (old self).are_joined(a, b) }

  var numbers = take @nodes, forest = take @forest
  for _, edit number in numbers { number = forest.root(number) }
  numbers
}
