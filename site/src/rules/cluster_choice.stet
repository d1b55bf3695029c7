// Which cluster is open. A cause can reorder the ranking at any moment, even from another tab, so
// the cluster that's on screen is held open. Only choosing one or moving the span lets it go.
import ./clusters { Cluster }
import ./layout { Part }

pub type ClusterChoice {
  // The cluster that a member last clicked, or recorded a cause in.
  chosen: Part? = none,
  // The cluster that was last open on screen, whether it was chosen or was just the first.
  seen: Part? = none,
  // Whether `seen` is the one that's wanted, in place of `chosen`.
  is_held: Bool = false,
}

pub fn ClusterChoice.new() -> ClusterChoice { ClusterChoice {} }

// The first stands in if no cluster is wanted, or if a span or a cause has dissolved that one.
pub fn ClusterChoice.open_in(self, ranking: [Cluster]) -> Cluster? {
  wanted = if @is_held { @seen } else { @chosen }
  ranking.get(ranking.find_where(it => wanted == it.part) else 0)
}

pub fn ClusterChoice.choose(edit self, part: Part) {
  @chosen = part
  @is_held = false
}

pub fn ClusterChoice.see(edit self, part: Part) {
  @seen = part
  @is_held = true
}

// A new span goes back to the chosen cluster, or else the first. If that's the one that was last
// seen, it's held at once, and otherwise not until it has been on screen.
pub fn ClusterChoice.follow_span(edit self, new_ranking: [Cluster]) {
  @is_held = false
  if @seen is some(part) and @open_in(new_ranking)?.part == part { @is_held = true }
}

pub fn ClusterChoice.has_seen_one(self) -> Bool { @seen is not none }
