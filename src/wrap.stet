// Breaks a line of text into rows that fit the screen.
import unicode
import extra/tui { display_width }

// How much further than its first row the rest of a line is indented.
const hanging_indent = 4

pub fn rows(line: Str, columns: Size) -> List<Text> {
  if display_width(line) <= columns { return [Text(line)] }

  indent = line.size - line.trim_start().size
  margin = " ".repeat(indent + hanging_indent)
  var full = List<Text>(), row = " ".repeat(indent)
  for phrase in phrases(line.trim()) {
    // A phrase is only cut if it's too long for a row of its own, as a name can be.
    is_too_long = display_width(margin + phrase.trim_start()) > columns
    parts: List<Str> = if is_too_long { unicode.graphemes(phrase).list() } else { [phrase] }
    for part in parts {
      if row.is_blank() or display_width(row + part) <= columns {
        row.add(part)
      } else {
        full.push(replace(edit row, margin + part.trim_start()))
      }
    }
  }

  full.push(row)
  full
}

// The runs of words that stay on one row, each with the spaces that come before it.
fn phrases(text: Str) -> List<Text> {
  var found = List<Text>(), phrase = "", spaces = "", last_word: Str = ""
  for word in text.split(' ') {
    if not word.is_empty() {
      if not phrase.is_empty() and not go_together(last_word, word) {
        found.push(replace(edit phrase, ""))
      }

      phrase.add(replace(edit spaces, "") + word)
      last_word = word
    }

    spaces.add(" ")
  }

  found.push(phrase)
  found
}

const punctuation = ascii_set("(),.:;")

// A number stays with the "move" before it and the "ft" after it.
fn go_together(word: Str, next: Str) -> Bool {
  (first, second) = (word.trim_chars(punctuation), next.trim_chars(punctuation))
  (first.lower_ascii() == "move" and has_digit(second)) or (has_digit(first) and second == "ft")
}

fn has_digit(word: Str) -> Bool { word.bytes.any(byte => byte.is_digit()) }

expect rows("  0.5 ft  Gate, 2 ft into move 5", 19)
  == ["  0.5 ft  Gate,", "      2 ft into", "      move 5"]
