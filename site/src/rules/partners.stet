// Telling which lines are the same in two versions of a patch, without ever guessing.
import ./hunk { Line }
import ./passage { Spot }
import ./patch { Patch, Paths }

// A hunk, without its numbers or its heading.
data Body { paths: Paths, lines: List<Line> }

// A line with its neighbors, which are none at a hunk's edge.
data Setting { paths: Paths, above: Line?, line: Line, below: Line? }

// Leads from each line of the earlier version that has a partner to that partner.
pub fn find_partners(earlier: Patch, later: Patch) -> Map<Spot, Spot> {
  var partners = pair_up(settings(earlier), settings(later))
  for from, to in pair_up(bodies(earlier), bodies(later)) {
    for index in 0..earlier.hunks[from].lines.size {
      partners[Spot { hunk: from, index }] = Spot { hunk: to, index }
    }
  }

  partners
}

// Where each body occurs, or none if it does so more than once.
fn bodies(patch: Patch) -> Map<Body, Size?> {
  var found = Map<Body, Size?>()
  for position, hunk in patch.hunks {
    note(edit found, Body { paths: patch.paths_of(position), lines: hunk.lines }, position)
  }

  found
}

// The same for each setting.
fn settings(patch: Patch) -> Map<Setting, Spot?> {
  var found = Map<Setting, Spot?>()
  for position, hunk in patch.hunks {
    paths = patch.paths_of(position)
    for index, line in hunk.lines {
      setting = Setting {
        paths,
        above: hunk.lines.get(index - 1),
        line,
        below: hunk.lines.get(index + 1),
      }

      note(edit found, setting, Spot { hunk: position, index })
    }
  }

  found
}

fn note<K: Key + Copy + Owned, P: Equal + Copy + Owned>(edit found: Map<K, P?>, key: K, place: P) {
  edit only = found.get_or_insert(key, some(place))
  if only != place { only = none }
}

// Pairs the two places of whatever occurs just once in each version.
fn pair_up<K: Key, P: Key + Copy + Owned>(earlier: Map<K, P?>, later: Map<K, P?>) -> Map<P, P> {
  var pairs = Map<P, P>()
  for key, place in earlier {
    if place is some(from) and later.get(key) is some(some(to)) { pairs[from] = to }
  }

  pairs
}
