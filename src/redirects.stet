// Remembers which depression has taken over from each one that's finished with. A chain of these
// can be as long as the map is large, so a union-find keeps each lookup short.
import graph

pub type Redirects {
  chains: graph.UnionFind = graph.UnionFind.new(),
  // Where each chain ends, stored at its root. It's none for a chain that leads off the map.
  ends: List<u32?> = [],
}
  // A chain's end is in the chain.
  claim every id in 0..@ends.size {
    if @ends[@chains.smallest_in_set(id)] is some(end) {
      end < @ends.size and @chains.smallest_in_set(end) == @chains.smallest_in_set(id)
    }
  }

// Where each id leads.
pub spec fn Redirects.leads(self) -> [u32?] {
  opaque

  claim result.size == @ends.size
  claim every id, end in result { end == @ends[@chains.smallest_in_set(id)] }

  range_list(0, @ends.size).map(id => @ends[@chains.smallest_in_set(id)])
}

// Looks up where an id leads. The outside leads to itself.
pub spec fn lead(leads: [u32?], start: Int?) -> u32? {
  if start is some(id) and 0 <= id < leads.size { leads[id] } else { none }
}

fn Redirects.has(self, id: u32?) -> Bool { not (id is some(number) and number >= @ends.size) }

// Makes the ids below `count`, each of which leads to itself.
pub fn Redirects.new(count: Size) -> Redirects {
  claim result.leads().size == count and every id, end in result.leads() { end == id }

  Redirects { ends: List.filled_by(count, id => some(u32(id))) }
}

// The end of the chain that starts at `start`. None stands for the outside, in and out.
pub fn Redirects.follow(edit self, start: u32?) -> u32? {
  require @has(start)
  claim result == lead(@leads(), start) and @leads() == (old self).leads()
  claim never panics
  claim terminates

  @ends[@chains.find(try start)]
}

// From now on, whatever led to `id` leads to wherever `target` does.
pub fn Redirects.redirect(edit self, id: u32, target: u32?) {
  require @has(id), @has(target)
  spec before = (old self).leads()
  claim @leads().size == before.size
  claim if before[id] == id {
    every start, end in before {
      @leads()[start] == if end == id { lead(before, target) } else { end }
    }
  }

  claim never panics
  claim terminates

  end = @follow(target)
  if target is some(other) { _ = @chains.union(id, other) }
  @ends[@chains.find(id)] = end
}

test "a chain is followed to its end, which may be off the map" {
  var redirects = Redirects.new(4)
  redirects.redirect(0, 2)
  redirects.redirect(2, 1)
  expect redirects.follow(0) == 1 and redirects.follow(3) == 3
  redirects.redirect(1, none)
  redirects.redirect(3, 0)
  expect redirects.follow(0) is none and redirects.follow(3) is none
}
