// Splits a line of legs or of notes into words.

pub table Mistake | message: Literal {
  not_utf8        | "the line isn't UTF-8"
  lone_cr         | "a line must end with LF or CR LF, and not with CR alone"
}

// Returns the words that come before any comment.
pub fn words_of(line: [u8]) -> List<Str> {
  if trimmed(line).has('\r') { fail Mistake.lone_cr }  // A comment would hide the legs after it.
  (content, _) = line.cut('#')
  text = trimmed(content).utf8() else fail Mistake.not_utf8
  if text.is_blank() { [] } else { text.words().list() }
}

const byte_order_mark = "\u{feff}"

// Drops spaces and byte order marks from both ends. Joining files leaves their marks at the start
// of a line, or at the end of one that had no ending.
fn trimmed(text: [u8]) -> [u8] {
  var rest = text.trim()
  while (rest.strip_prefix(byte_order_mark) else rest.strip_suffix(byte_order_mark))
      is some(shorter) {
    rest = shorter.trim()
  }

  rest
}
