// Remembers which depression has taken over from each one that's finished with. A chain of these
// can be as long as the map is large, so a union-find keeps each lookup short.
import graph

pub type Redirects {
  chains: graph.UnionFind = graph.UnionFind.new(),
  // Where each chain ends, stored at its root. It's none for a chain that leads off the map.
  ends: List<u32?> = [],
}

// Makes the ids below `count`, each of which leads to itself.
pub fn Redirects.new(count: Size) -> Redirects {
  Redirects { ends: List.filled_by(count, id => some(u32(id))) }
}

// The end of the chain that starts at `start`. None stands for the outside, in and out.
pub fn Redirects.follow(edit self, start: u32?) -> u32? { @ends[@chains.find(try start)] }

// From now on, whatever led to `id` leads to wherever `target` does.
pub fn Redirects.redirect(edit self, id: u32, target: u32?) {
  end = @follow(target)
  if target is some(other) { _ = @chains.union(id, other) }
  @ends[@chains.find(id)] = end
}

test "a chain is followed to its end, which may be off the map" {
  var redirects = Redirects.new(4)
  redirects.redirect(0, 2)
  redirects.redirect(2, 1)
  expect redirects.follow(0) == 1 and redirects.follow(3) == 3
  redirects.redirect(1, none)
  redirects.redirect(3, 0)
  expect redirects.follow(0) is none and redirects.follow(3) is none
}
