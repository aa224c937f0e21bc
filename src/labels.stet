// What a name or an id may be. intake.stet says what each file is refused for.
import unicode

// An id, a name or a title. It goes into letters, where a line break could forge a line. Returns
// are saved as Labels, so a stricter rule here would keep some from opening. Make it a Blemish.
pub type Label = Text where is_label(it), "has to be one line of text, with no space at either end"

fn is_label(text: Str) -> Bool {
  not text.is_empty() and text == text.trim() and not text.chars.any(c => c.is_unsafe_to_print())
}

// What makes a name or an id look just like another.
pub type Blemish =
  | invisible(label: Text, char: Char)
  | padded(label: Text)  // It has a space of any kind at one end, such as a full-width one.

// It's worded to follow "has".
pub Blemish is Shown {
  fn text(self) -> Text {
    match self {
      :invisible(label, c) => "the invisible character {number(c)} in \"{spelled_out(label)}\""
      :padded(label) => "a space at one end of \"{label}\""
    }
  }
}

pub fn blemish(label: Str) -> Blemish? {
  if label.chars.first_where(c => is_invisible(c)) is some(c) { return :invisible(label, c) }
  if label == unicode.trim(label) { none } else { :padded(label) }
}

fn is_invisible(c: Char) -> Bool {
  Int(c) is 0xAD | 0x200B..=0x200F | 0x202A..=0x202E | 0x2060..=0x2069 | 0xFEFF
}

fn number(c: Char) -> Text { "U+{Int(c).hex(4).upper_ascii()}" }

// It goes into letters, so it has nothing that could forge a line.
pub fn spelled_out(label: Str) -> Text {
  label.chars
    .map(c => if is_invisible(c) or c.is_unsafe_to_print() { "<{number(c)}>" } else { "{c}" })
    .join("")
}
