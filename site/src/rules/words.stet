// Telling what kind of word a word is.

pub fn is_number(word: Str) -> Bool {
  not word.is_empty() and word.bytes.all(byte => byte.is_digit())
}

// Git may shorten a commit's hash to seven digits.
pub fn is_hash(word: Str) -> Bool {
  word.size >= 7 and word.bytes.all(byte => byte is '0'..='9' | 'a'..='f')
}
