// A territory's line in pieces, so that one piece can be changed and the rest kept as it was typed.
import unicode

// The pieces are in order, and `text` joins them up again. The line's ending is in the last one.
pub data Line {
  label: Text?,  // all that precedes the colon
  padding: Str,
  list: Str,
  trailing: Str,
  comment: Str?,  // all that follows the first #
}

// Any other space beside the entries counts as part of the list, and goes when that's replaced.
fn is_padding(char: Char) -> Bool { char is ' ' | '\t' | '\n' | '\r' | '\u{c}' }

// Returns none for a blank line or a comment.
pub fn split(typed: Str) -> Line? {
  (content, comment) = typed.cut('#')
  if unicode.trim(content).is_empty() { return none }
  (label, some(rest)) = content.cut(':') else return labeled(none, content, comment)
  labeled(label, rest, comment)
}

fn labeled(take label: Text?, rest: Str, comment: Str?) -> Line {
  // White space with no entries may hold a stray line break, which has to stay at the line's end.
  if unicode.trim(rest).is_empty() {
    return Line { label, padding: "", list: "", trailing: rest, comment }
  }

  (padded, trailing) = unicode.split_suffix_where(rest, is_padding)
  (padding, list) = unicode.split_prefix_where(padded, is_padding)
  Line { label, padding, list, trailing, comment }
}

pub fn Line.text(self) -> Text {
  label: Text = if @label is some(written) { "{written}:" } else { "" }
  comment: Text = if @comment is some(written) { "#{written}" } else { "" }
  "{label}{@padding}{@list}{@trailing}{comment}"
}

// Replaces the entries. They keep their padding, or get one space if there were none before.
pub fn Line.with_list(take self, list: Str) -> Line {
  padding = if list.is_empty() { "" } else if @list.is_empty() { " " } else { @padding }
  Line { ..self, padding, list }
}

// Puts a name on a line that has none, between its indent and its entries.
pub fn Line.with_name(self, name: Str) -> Line {
  require @label is none

  (odd_indent, list) = unicode.split_prefix_where(@list, char => char.is_space())
  Line { ..self, label: "{@padding}{odd_indent}{name}", list: "" }.with_list(list)
}
