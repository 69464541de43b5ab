import ./find_moves { find_moves }
import ./parse { parse }

// What each line is taken for where a block arrives, if its middle has changed on the way.
fn arrivals(middle_was: [Str], middle_is: [Str]) -> Text {
  (removed, added) = (surround(middle_was), surround(middle_is))
  patch = parse(
    "--- a/x\n+++ b/x\n@@ -1,{removed.size} +0,0 @@\n-{removed.join("\n-")}\n"
      + "@@ -49,0 +40,{added.size} @@\n+{added.join("\n+")}\n"
  )
  origins = trace_origins(patch, find_moves(patch))
  List.filled_by(added.size, index => name(origins.get(Spot { hunk: 1, index }))).join(" ")
}

fn surround(middle: [Str]) -> List<Str> {
  ["first = open(path)", "second = first.read()"]
    + middle
    + ["third = decode(second)", "return fourth(third)"]
}

fn name(origin: Origin?) -> Text {
  match origin {
    some(:moved(_)) => "moved"
    some(:edited_in_move(counterpart)) => "was-{counterpart.index}"
    some(:edited(_)) => "edited"
    none => "new"
  }
}

test "up to three lines between the halves of a block are flagged, if they changed" {
  expect arrivals(["a", "b", "c"], ["A", "  b", "C"]) == "moved moved was-2 new was-4 moved moved"
}

test "lines in a wider or an uneven gap are neither flagged nor taken to have moved" {
  expect arrivals(["a", "b", "c", "d"], ["A", "B", "C", "D"])
    == "moved moved new new new new moved moved"
  expect arrivals(["a"], ["A", "B"]) == "moved moved new new moved moved"
}
