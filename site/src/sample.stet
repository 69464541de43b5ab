// A patch to try the page on. It says that some rules were only moved, but one of them changed.
pub const text: Str = embed "sample.patch"
