// Gives each name one spelling. Keyboards differ in how they spell an accented letter or an
// apostrophe, pasted text brings invisible marks and odd spacing, and none of that may turn one
// climber into two.
import unicode

const spacing = ascii_set(" \t\n\r")

const tabs_and_line_breaks = ascii_set("\t\n\r")

// Returns the spelling by which a climber, a route or a grade is compared and printed.
pub fn normalize(name: Str) -> Text { single_spaced(unicode.nfc(unicode.trim(as_seen(name)))) }

// True if the text has only spaces and invisible characters.
pub fn looks_blank(text: Str) -> Bool { unicode.trim(as_seen(text)).is_empty() }

fn single_spaced(take name: Text) -> Text {
  // Most names need no change, and splitting them all would nearly double the time to read a log.
  if not name.contains("  ") and name.bytes.find_in(tabs_and_line_breaks) is none { return name }

  name.split_in(spacing).filter(word => not word.is_empty()).join(" ")
}

// Drops invisible characters, and makes curly apostrophes and every kind of space plain ones. It
// goes by graphemes, to keep a mark that changes how the character before it is drawn, as in
// Persian or an emoji.
fn as_seen(text: Str) -> Text {
  if text.is_ascii() { return text }

  var seen = ""
  for grapheme in unicode.graphemes(text) {
    var follows_visible = false
    for c in grapheme.chars {
      if unicode.category(c) == :space_separator {
        seen.push(' ')
        follows_visible = false
      } else if follows_visible or not unicode.is_default_ignorable(c) {
        seen.push_char(if c is '\u{2018}' | '\u{2019}' { '\'' } else { c })
        follows_visible = true
      }
    }
  }

  seen
}
