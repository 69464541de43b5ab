// A patch as the page knows it, once its text has been read.
import json { Json }
import ./hunk { Hunk, Side }
import ./mail { Mail }

pub type Fate = edited | created | deleted | renamed | copied

// A file that's created or deleted has the same path on both sides. `mail` is the position of
// the mail that it came in. It `lacks_hunks` if git's header says that its contents changed, and
// none follow, or if it's "Only in" one folder.
pub data PatchedFile {
  old_path: Text,
  new_path: Text,
  mail: Size = 0,
  fate: Fate = :edited,
  has_git_header: Bool = false,
  is_binary: Bool = false,
  lacks_hunks: Bool = false,
  new_mode: Text? = none,
}

pub fn PatchedFile.path(self, side: Side) -> Str {
  if side == :old { @old_path } else { @new_path }
}

// What a file is known by, from one version of a patch to the next.
pub data Paths is Json { old_path: Text, new_path: Text }

pub fn PatchedFile.paths(self) -> Paths { Paths { old_path: @old_path, new_path: @new_path } }

// The hunks of all the files are in one list, in the order that they were written. There are
// several mails if a whole series was pasted.
pub data Patch { mails: List<Mail> = [], files: List<PatchedFile> = [], hunks: List<Hunk> = [] }

pub fn Patch.paths_of(self, hunk: Size) -> Paths {
  claim result.old_path == @files[@hunks[hunk].file].old_path
  claim result.new_path == @files[@hunks[hunk].file].new_path

  @files[@hunks[hunk].file].paths()
}

pub fn Patch.title(self) -> Text {
  if @mails.first_where(mail => not mail.title().is_empty()) is some(mail) { return mail.title() }
  path = @files.first()?.new_path else return "An empty patch"
  if @files.size == 1 {
    "Changes to {path}"
  } else {
    "Changes to {path} and {@files.size - 1} more"
  }
}

// Such as "v2", if the first subject says so.
pub fn Patch.version(self) -> Text? {
  (try @mails.first_where(mail => not mail.subject.is_empty())).version()
}

// Such as "patch 2/2". In a series, a path and a line number mean nothing without the patch that
// they belong to.
pub fn Patch.series_label(self, file: Size) -> Text? {
  if @files[0].mail == @files[@files.size - 1].mail { return none }
  if @mails[@files[file].mail].number_in_series() is some(own) { return "patch {own}" }

  // A mail with no diff isn't a patch, so it isn't counted.
  var number = 1
  for index in 0..file {
    if @files[index].mail != @files[index + 1].mail { number += 1 }
  }

  "patch {number}"
}

// Puts a file's label after some text about it, as in "a.c (patch 2/2)", if it has one.
pub fn Patch.with_series_label(self, file: Size, text: Str) -> Text {
  claim result == if @series_label(file) is some(label) { "{text} ({label})" } else { "{text}" }

  if @series_label(file) is some(label) { "{text} ({label})" } else { text }
}
