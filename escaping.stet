// Keeps a name from forging lines, or from sending codes to a terminal.

// Shows each control character as \x and two hex digits. A backslash stays as it is, so a line can
// be escaped whole even if some of it has been already.
pub fn escaped(take line: Text) -> Text {
  if not line.chars.any(is_control) { return line }
  var shown = ""
  for c in line.chars {
    if is_control(c) { shown.add("\\x{Int(c).hex(2)}") } else { shown.push_char(c) }
  }

  shown
}

fn is_control(c: Char) -> Bool { c is '\u{0}'..='\u{1f}' | '\u{7f}'..='\u{9f}' }
