// A patch as the page knows it, once its text has been read.
import ./hunk { Hunk, Side }

pub type Fate = edited | created | deleted | renamed | copied

// A file that's created or deleted has the same path on both sides.
pub data PatchedFile {
  old_path: Text,
  new_path: Text,
  fate: Fate = :edited,
  is_binary: Bool = false,
  new_mode: Text? = none,
}

pub fn PatchedFile.path(self, side: Side) -> Str {
  if side == :old { @old_path } else { @new_path }
}

// The hunks of all the files are in one list, in the order that they were written.
pub data Patch { files: List<PatchedFile> = [], hunks: List<Hunk> = [] }
