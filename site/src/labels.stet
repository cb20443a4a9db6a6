// Fits a title to its room on the map. Text in an SVG isn't cut by the browser, so this goes by an
// estimate of its width.

// Roughly a bold sans-serif at 13 pixels, so that a label still fits once its page is picked out.
fn letter_width(letter: Char) -> F64 {
  match letter {
    ' ' | '.' | ',' | ':' | '/' | '-' | 'I' | 'f' | 'i' | 'j' | 'l' | 'r' | 't' => 4.2
    'M' | 'W' | 'm' | 'w' => 11.5
    'a'..='z' | '0'..='9' => 7.6
    // From here on come the ellipsis, East Asian scripts and emoji.
    _ if letter >= '\u{2026}' => 13.0
    else => 9.5
  }
}

pub fn width_of(label: Str) -> F64 {
  var width = 0.0
  for letter in label.chars { width += letter_width(letter) }
  width
}

pub fn fitted(title: Str, room: Int) -> Text {
  if width_of(title) <= F64(room) { return title }
  var label = ""
  for letter in title.chars {
    if width_of("{label}{letter}…") > F64(room) { break }
    label.push_char(letter)
  }

  "{label.trim()}…"
}

// The ending that more than half of the titles have, from their last " | " on. It's usually the
// site's name, which tells one page from no other.
pub fn common_ending(titles: [Text]) -> Text? {
  var counts = Map<Text, Int>()
  for title in titles {
    if ending_of(title) is some(ending) { counts.get_or_insert(ending, 0) += 1 }
  }

  titled = titles.count(title => not title.is_empty())
  counts.keys().first_where(ending => 2 * counts[ending] > titled)
}

fn ending_of(title: Str) -> Text? { " | {try title.cut_last_text(" | ").1}" }

pub fn without_ending(title: Str, ending: Text?) -> Str {
  if ending_of(title) == ending { title.cut_last_text(" | ").0 } else { title }
}
