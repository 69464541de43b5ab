// How a patch differs from its previous version. It's saved with the patch, since the review of
// that version may be deleted.
import json { Json }
import ./notes { Comment, Quoted }
import ./passage { Spot, has_spot, line_at }
import ./patch { Patch, Paths }
import ./remarks { quote_line }

// The changed lines that have no partner, in one file of the previous version. `series_label` names
// the patch of a series that they were in.
pub data Dropped { paths: Paths, series_label: Text?, lines: List<Quoted> }
pub Dropped is Json { series_label as "part" }

// The comments are counted as they came, and `outdated` of them were so.
pub data Comparison is Json {
  new_lines: Set<Spot>,
  dropped: List<Dropped>,
  paths_that_left: List<Paths>,
  comments: Int,
  outdated: Int,
}

pub fn compare(
  earlier: Patch,
  later: Patch,
  partners: Map<Spot, Spot>,
  carried: [Comment],
) -> Comparison {
  claim every spot: Spot {
    result.new_lines.has(spot)
      == (has_spot(later, spot)
        and line_at(later, spot).is_changed()
        and every _, to in partners { to != spot })
  }

  Comparison {
    new_lines: Set.of(changed_lines_except(later, Set.of(partners.values()))),
    dropped: quote_by_file(earlier, changed_lines_except(earlier, Set.of(partners.keys()))),
    paths_that_left: all_paths(earlier).difference(all_paths(later)).keys(),
    comments: carried.size,
    outdated: carried.count(comment => comment.place is :outdated(_)),
  }
}

fn changed_lines_except(patch: Patch, partnered: Set<Spot>) -> List<Spot> {
  claim every spot: Spot {
    result.has(spot)
      == (has_spot(patch, spot) and line_at(patch, spot).is_changed() and not partnered.has(spot))
  }

  var spots = List<Spot>()
  for hunk in 0..patch.hunks.size {
    for index, line in patch.hunks[hunk].lines {
      spot = Spot { hunk, index }
      if line.is_changed() and not partnered.has(spot) { spots.push(spot) }
    }
  }

  spots
}

fn quote_by_file(patch: Patch, spots: [Spot]) -> List<Dropped> {
  var files = Map<Size, List<Quoted>>()
  for spot in spots {
    files.get_or_insert(patch.hunks[spot.hunk].file, []).push(quote_line(patch, spot))
  }

  files.map((file, lines) => Dropped {
    paths: patch.files[file].paths(),
    series_label: patch.series_label(file),
    lines,
  })
}

fn all_paths(patch: Patch) -> Set<Paths> { Set.of(patch.files.map(file => file.paths())) }

pub fn Comparison.summary(self) -> Text {
  lines = @new_lines.size.with_noun("changed line is", "changed lines are")
  came = "{@comments.with_noun("comment", "comments")} came along"
  of_which = if @comments == 0 {
    ""
  } else {
    ", of which {@outdated.with_noun("is", "are")} outdated"
  }

  "{lines} new in this version. {came}{of_which}."
}
