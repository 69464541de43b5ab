// A hunk is one stretch of a patch, under a header such as "@@ -12,7 +12,9 @@". Every line number
// on the page comes from here.
import json { Json }

// The file as it was before the patch, and as it is afterward.
pub type Side = old | new
pub Side is Json

pub fn Side.other(self) -> Side {
  claim result != self

  if self == :old { :new } else { :old }
}

pub table Change | sign: Str {
  unchanged      | " "
  removed        | "-"
  added          | "+"
}

pub Change is Json

// `lacks_newline` is for the last line of a file that doesn't end with one.
pub data Line is Json { change: Change, text: Text, lacks_newline: Bool = false }

pub fn Line.is_changed(self) -> Bool { @change != :unchanged }

pub fn Line.is_on(self, side: Side) -> Bool {
  claim if @change == :unchanged { result }
  claim if @change == :removed { result == (side == :old) }
  claim if @change == :added { result == (side == :new) }

  match side {
    :old => @change != :added
    :new => @change != :removed
  }
}

// `file` is a position among the patch's files, and `heading` is what follows the header's "@@".
pub type Hunk {
  pub readonly file: Size,
  pub readonly heading: Text,
  pub readonly old_start: u32,
  pub readonly new_start: u32,
  pub readonly lines: List<Line>,
  old_numbers: List<Int>,
  new_numbers: List<Int>,
}
  claim are_counted(@old_numbers, @lines, :old, @old_start)
  claim are_counted(@new_numbers, @lines, :new, @new_start)

spec fn are_counted(numbers: [Int], lines: [Line], side: Side, start: Int) -> Bool {
  numbers.size == lines.size and every i in 0..lines.size {
    numbers[i] == start + lines[..i].count(line => line.is_on(side))
  }
}

fn count_from(start: u32, lines: [Line], side: Side) -> List<Int> {
  claim are_counted(result, lines, side, start)

  var numbers = List<Int>(), next = Int(start)
  for line in lines {
    numbers.push(next)
    if line.is_on(side) { next += 1 }
  }

  numbers
}

pub fn Hunk.new(
  file: Size,
  old_start: u32,
  new_start: u32,
  take lines: List<Line>,
  heading: Str = "",
) -> Hunk {
  claim result.file == file and result.lines == lines
  claim result.start(:old) == old_start and result.start(:new) == new_start

  old_numbers = count_from(old_start, lines, :old)
  new_numbers = count_from(new_start, lines, :new)
  Hunk { file, heading, old_start, new_start, lines, old_numbers, new_numbers }
}

pub spec fn Hunk.has_change(self) -> Bool {
  any line in @lines { line.change != :unchanged }
}

pub fn Hunk.start(self, side: Side) -> Int {
  if side == :old { @old_start } else { @new_start }
}

// The number that a line has in the old or the new file, or none if it isn't in that file.
pub fn Hunk.number(self, index: Size, side: Side) -> Int? {
  require index < @lines.size
  claim (result is not none) == @lines[index].is_on(side)
  claim if result is some(number) {
    number == @start(side) + @lines[..index].count(line => line.is_on(side))
  }

  if not @lines[index].is_on(side) { return none }
  if side == :old { @old_numbers[index] } else { @new_numbers[index] }
}

// The lowest and highest numbers on one side, among the lines from `first` to `last`.
pub fn Hunk.number_range(self, first: Size, last: Size, side: Side) -> (Int, Int) {
  require first <= last < @lines.size
  proved require any i in first..=last { @lines[i].is_on(side) }
  claim any i in first..=last { @number(i, side) == result.0 }
  claim any i in first..=last { @number(i, side) == result.1 }
  claim every i in 0..@lines.size {
    if @number(i, side) is some(number) { (result.0 <= number <= result.1) == (first <= i <= last) }
  }

  lines = @lines[first..=last]
  top = first
    + (lines.find_where(line => line.is_on(side)) else panic("callers prove that there's one"))
  bottom =
    first + (lines.find_last_where(line => line.is_on(side)) else panic("one was just found"))
  numbers = if side == :old { @old_numbers[..] } else { @new_numbers[..] }
  (numbers[top], numbers[bottom])
}

// Whether a whole file has one side of the hunk at the place that the hunk's header gives.
pub spec fn Hunk.describes(self, file: [Text], side: Side) -> Bool {
  shown = @lines.filter(line => line.is_on(side))
  every i in 0..shown.size { file.get(@start(side) - 1 + i) == shown[i].text }
}

// Someone who opens the real file at a number from this page finds the line that the page showed.
pub proof fn numbers_lead_to_their_lines(hunk: Hunk, file: [Text], side: Side, index: Size) {
  require index < hunk.lines.size and hunk.describes(file, side)
  claim if hunk.number(index, side) is some(number) {
    file.get(number - 1) == hunk.lines[index].text
  }

  // The line is the first that's left on its side, once those above it have been counted.
  (above, rest) = (hunk.lines[..index], hunk.lines[index..])
  prove identical([rest[0]] + rest[1..], rest)
  filter_is(above, line => line.is_on(side))
}
