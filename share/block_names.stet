// When a block's name is blank, how it's saved, and when two are the same.
import unicode

const dot_above = '\u{307}'

pub fn is_blank(name: Str) -> Bool {
  for c in name.chars {
    if not (c.is_space() or unicode.is_default_ignorable(c)) { return false }
  }

  true
}

// Names that differ only in their spaces look alike on the page, so they're saved alike.
pub fn evenly_spaced(name: Str) -> Text {
  unicode
    .split_where(name, c => c.is_space())
    .map(word => unicode.trim_where(word, c => is_zero_width_space(c)))
    .filter(word => not word.is_empty())
    .join(" ")
}

// These invisible characters only say whether a line may break, which does nothing beside a space.
// The others are saved, since a direction mark, a joiner or a variation selector can change how the
// letters around it are drawn.
fn is_zero_width_space(c: Char) -> Bool { c is '\u{200b}' | '\u{2060}' | '\u{feff}' }

// Names are the same if they have the same key. It leaves out capitals, extra spaces and invisible
// characters, and has one letter for I, ı, İ and i. Other accents count.
pub fn key(name: Str) -> Text {
  var visible = ""
  for c in name.chars {
    if not unicode.is_default_ignorable(c) { visible.push_char(c) }
  }

  // In this form, each accent follows its letter, so İ is an i and a dot.
  plain = unicode.nfd(unicode.name_key(unicode.words(visible).join(" "))).replace("ı", "i")
  var undotted = "", is_on_i = false
  for c in plain.chars {
    if unicode.mark_category(c) is none { is_on_i = c == 'i' }
    if not (is_on_i and c == dot_above) { undotted.push_char(c) }
  }

  undotted
}
