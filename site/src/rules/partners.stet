// Telling which lines are the same in two versions of a patch, without ever guessing. Each is
// then the other's partner.
import ./hunk { Line }
import ./passage { Spot, has_spot }
import ./patch { Patch, Paths }

// A hunk, without its numbers or its heading.
data Body { paths: Paths, lines: List<Line> }

// A line with its neighbors, which are none at a hunk's edge.
data Setting { paths: Paths, above: Line?, line: Line, below: Line? }

fn body(patch: Patch, hunk: Size) -> Body {
  require hunk < patch.hunks.size
  claim result.lines == patch.hunks[hunk].lines
  claim result.paths == patch.paths_of(hunk)

  Body { paths: patch.paths_of(hunk), lines: patch.hunks[hunk].lines }
}

fn setting(patch: Patch, spot: Spot) -> Setting {
  proved require has_spot(patch, spot)

  // The claims on partners all take this for the meaning of "the same lines above and below".
  spec its_lines = patch.hunks[spot.hunk].lines
  claim result.line == its_lines[spot.index] and result.paths == patch.paths_of(spot.hunk)
  claim result.above == its_lines[..spot.index].last()
  claim result.below == its_lines[spot.index + 1..].first()

  lines = patch.hunks[spot.hunk].lines
  Setting {
    paths: patch.paths_of(spot.hunk),
    above: lines.get(spot.index - 1),
    line: lines[spot.index],
    below: lines.get(spot.index + 1),
  }
}

spec fn has_hunk(patch: Patch, hunk: Size) -> Bool {
  hunk < patch.hunks.size and patch.hunks[hunk].file < patch.files.size
}

spec fn is_only_hunk(patch: Patch, hunk: Size, wanted: Body) -> Bool {
  has_hunk(patch, hunk) and body(patch, hunk) == wanted and every other: Size {
    if other < patch.hunks.size and body(patch, other) == wanted { other == hunk }
  }
}

spec fn is_only_line(patch: Patch, spot: Spot, wanted: Setting) -> Bool {
  has_hunk(patch, spot.hunk)
    and has_spot(patch, spot)
    and setting(patch, spot) == wanted
    and every other: Spot {
      if has_spot(patch, other) and setting(patch, other) == wanted { other == spot }
    }
}

spec fn share_body(earlier: Patch, from: Size, later: Patch, to: Size) -> Bool {
  from < earlier.hunks.size
    and is_only_hunk(earlier, from, body(earlier, from))
    and is_only_hunk(later, to, body(earlier, from))
}

spec fn share_setting(earlier: Patch, from: Spot, later: Patch, to: Spot) -> Bool {
  has_spot(earlier, from)
    and is_only_line(earlier, from, setting(earlier, from))
    and is_only_line(later, to, setting(earlier, from))
}

pub spec fn are_partners(earlier: Patch, from: Spot, later: Patch, to: Spot) -> Bool {
  share_setting(earlier, from, later, to)
    or (has_spot(earlier, from)
      and share_body(earlier, from.hunk, later, to.hunk)
      and from.index == to.index)
}

pub spec fn lists_partners(partners: Map<Spot, Spot>, earlier: Patch, later: Patch) -> Bool {
  every from: Spot {
    every to: Spot {
      (partners.get(from) == to) == are_partners(earlier, from, later, to)
    }
  }
}

// Whether both versions have these lines, with one sign, text and ending, under the same paths.
pub spec fn are_alike(earlier: Patch, from: Spot, later: Patch, to: Spot) -> Bool {
  if not (has_spot(earlier, from) and has_spot(later, to)) { return false }
  (before, after) = (earlier.hunks[from.hunk], later.hunks[to.hunk])
  before.lines[from.index] == after.lines[to.index]
    and earlier.files.get(before.file)?.old_path == later.files.get(after.file)?.old_path
    and earlier.files.get(before.file)?.new_path == later.files.get(after.file)?.new_path
}

pub proof fn partners_are_alike(earlier: Patch, from: Spot, later: Patch, to: Spot) {
  require are_partners(earlier, from, later, to)
  claim are_alike(earlier, from, later, to)
}

// Leads from each line of the earlier version that has a partner to that partner.
pub fn find_partners(earlier: Patch, later: Patch) -> Map<Spot, Spot> {
  claim lists_partners(result, earlier, later)

  var partners = match_lines(earlier, later)
  spec by_setting = partners
  hunks = match_hunks(earlier, later)
  for from, to in hunks {
    invariant every spot: Spot {
      partners.get(spot)
        == if hunks.get(spot.hunk) is some(hunk)
            and not _rest.has(spot.hunk)
            and has_spot(earlier, spot) {
              some(Spot { hunk, index: spot.index })
            } else {
              by_setting.get(spot)
            }
    }

    pair_hunk(edit partners, from, to, earlier.hunks[from].lines.size)
  }

  prove every from: Spot {
    every to: Spot {
      every hunk: Size {
        if share_setting(earlier, from, later, to) and share_body(earlier, from.hunk, later, hunk) {
          to == Spot { hunk, index: from.index }
        }
      }
    }
  } by {
    rules_agree(earlier, from, later, to, hunk)
  }

  partners
}

// A line that has a partner by both rules has the same one.
proof fn rules_agree(earlier: Patch, from: Spot, later: Patch, to: Spot, hunk: Size) {
  claim if share_setting(earlier, from, later, to) and share_body(earlier, from.hunk, later, hunk) {
    to == Spot { hunk, index: from.index }
  }

  if share_setting(earlier, from, later, to) and share_body(earlier, from.hunk, later, hunk) {
    prove setting(later, Spot { hunk, index: from.index }) == setting(earlier, from)
  }
}

fn pair_hunk(edit partners: Map<Spot, Spot>, from: Size, to: Size, size: Size) {
  claim every spot: Spot {
    partners.get(spot)
      == if spot.hunk == from and spot.index < size {
        some(Spot { hunk: to, index: spot.index })
      } else {
        (old partners).get(spot)
      }
  }

  for index in 0..size {
    partners[Spot { hunk: from, index }] = Spot { hunk: to, index }
  }
}

fn match_hunks(earlier: Patch, later: Patch) -> Map<Size, Size> {
  claim every from: Size {
    every to: Size {
      (result.get(from) == to) == share_body(earlier, from, later, to)
    }
  }

  pair_up(bodies(earlier), bodies(later))
}

fn match_lines(earlier: Patch, later: Patch) -> Map<Spot, Spot> {
  claim every from: Spot {
    every to: Spot {
      (result.get(from) == to) == share_setting(earlier, from, later, to)
    }
  }

  pair_up(settings(earlier), settings(later))
}

spec fn lists_bodies(found: Map<Body, Size?>, patch: Patch, end: Int) -> Bool {
  (every hunk: Size {
    if hunk < patch.hunks.size and hunk < end {
      found.get(body(patch, hunk)) is some(only) and (only is none or only == hunk)
    }
  })
    and every wanted, only in found {
      match only {
        some(hunk) => has_hunk(patch, hunk) and body(patch, hunk) == wanted
        none => every hunk: Size { not is_only_hunk(patch, hunk, wanted) }
      }
    }
}

// Where each body occurs, or none if it does so more than once.
fn bodies(patch: Patch) -> Map<Body, Size?> {
  claim every wanted: Body {
    every hunk: Size {
      (result.get(wanted) == some(some(hunk))) == is_only_hunk(patch, hunk, wanted)
    }
  }

  var found = Map<Body, Size?>()
  for hunk in 0..patch.hunks.size {
    invariant lists_bodies(found, patch, hunk)

    note(edit found, body(patch, hunk), hunk)
  }

  found
}

spec fn lists_settings(found: Map<Setting, Spot?>, patch: Patch, hunk: Int, index: Int) -> Bool {
  (every spot: Spot {
    if has_spot(patch, spot) and (spot.hunk < hunk or (spot.hunk == hunk and spot.index < index)) {
      found.get(setting(patch, spot)) is some(only) and (only is none or only == spot)
    }
  })
    and every wanted, only in found {
      match only {
        some(spot) =>
          has_hunk(patch, spot.hunk) and has_spot(patch, spot) and setting(patch, spot) == wanted
        none => every spot: Spot { not is_only_line(patch, spot, wanted) }
      }
    }
}

// The same for each setting.
fn settings(patch: Patch) -> Map<Setting, Spot?> {
  claim every wanted: Setting {
    every spot: Spot {
      (result.get(wanted) == some(some(spot))) == is_only_line(patch, spot, wanted)
    }
  }

  var found = Map<Setting, Spot?>()
  for hunk in 0..patch.hunks.size {
    invariant lists_settings(found, patch, hunk, 0)

    for index in 0..patch.hunks[hunk].lines.size {
      invariant lists_settings(found, patch, hunk, index)

      note(edit found, setting(patch, Spot { hunk, index }), Spot { hunk, index })
    }
  }

  found
}

fn note<K: Key + Copy + Owned, P: Equal + Copy + Owned>(edit found: Map<K, P?>, key: K, place: P) {
  edit only = found.get_or_insert(key, some(place))
  if only != place { only = none }
}

// Pairs the two places of whatever occurs just once in each version.
fn pair_up<K: Key, P: Key + Copy + Owned>(earlier: Map<K, P?>, later: Map<K, P?>) -> Map<P, P> {
  claim every from, to in result {
    any key, place in earlier { place == from and later.get(key) == some(some(to)) }
  }

  claim every key, place in earlier {
    if place is some(from) and later.get(key) is some(some(_)) { result.has(from) }
  }

  var pairs = Map<P, P>()
  for key, place in earlier {
    if place is some(from) and later.get(key) is some(some(to)) { pairs[from] = to }
  }

  pairs
}
