// The # comments of the on-call file and the hours file.

// A comment begins a word, since an address may have a # in it.
pub fn without_comment(line: Str) -> Text {
  words = line.words().list()
  words[..words.find_where(word => word.starts_with("#")) else words.size].join(" ")
}
