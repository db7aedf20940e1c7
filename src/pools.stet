// Pools are the sets of points that are connected by the segments that have been joined so far.
// Each knows its best reservoir. The check on head and the choice of feeders both use them.
import graph { UnionFind }
import ./plan { Segment }

// A reservoir, which is the plan's segment `index`, or will be once it's added.
pub data Reservoir { index: Size, standing: Int, top: Int }

// All that end at a cup have the same standing, and their tops decide between them.
fn Reservoir.rank(self) -> (Int, Int, Int) { (@standing, @top, -@index) }

pub type Pools {
  pub readonly sets: UnionFind,
  pub readonly best: List<Reservoir?>,  // At the root of each set.
}

// Each point starts as a pool of its own, with no reservoir.
pub fn Pools.new(point_count: Size) -> Pools {
  Pools { sets: UnionFind.new(), best: List<Reservoir?>.filled(point_count, none) }
}

// Makes one pool of those at the ends of `segment`.
pub fn Pools.join(edit self, segment: Segment) {
  best = @best_at_ends(segment)
  _ = @sets.union(segment.from, segment.to)
  merged = @sets.find(segment.from)
  @best[merged] = best
}

pub fn Pools.add(edit self, point: Size, reservoir: Reservoir) {
  root = @sets.find(point)
  @best[root] = better(@best[root], reservoir)
}

pub fn Pools.best_at_ends(edit self, segment: Segment) -> Reservoir? {
  from = @sets.find(segment.from)
  to = @sets.find(segment.to)
  better(@best[from], @best[to])
}

fn better(first: Reservoir?, second: Reservoir?) -> Reservoir? {
  a = first else return second
  b = second else return first
  if a.rank() >= b.rank() { a } else { b }
}
