// The forms of a name or a title. What's saved stays as it was typed. To be drawn it's first
// cleaned, and then isolated if there will be other words around it.
import unicode

pub fn cleaned_and_isolated(typed: Str) -> Text { isolated(cleaned(typed)) }

// Leaves out the invisible characters that could steer the text, or pass for a space. This is
// enough where the text stands alone, as in a field.
pub fn cleaned(typed: Str) -> Text {
  var text = ""
  for c in typed.chars {
    if is_stray(c) {
      text.push(' ')
    } else if not unicode.is_default_ignorable(c) or shapes_its_neighbors(c) {
      text.push_char(c)
    }
  }

  text
}

// Lets cleaned text go in a sentence without reversing any of it. Hebrew and Arabic are put in an
// isolate, which is `<bdi>` in a form that also fits a label or a tab's title.
pub fn isolated(text: Str) -> Text {
  if not text.chars.any(is_right_to_left) { return text }

  // If its first letter chose the direction, "Sam שרה" and "שרה Sam" would be drawn alike.
  is_mixed = text.chars.any(c => unicode.is_letter(c) and not is_right_to_left(c))
  if is_mixed { "\u{2066}{text}\u{2069}" } else { "\u{2068}{text}\u{2069}" }
}

// This is only for comparing, since it also takes joined emoji apart.
pub fn without_invisibles(text: Str) -> Text {
  var visible = ""
  for c in text.chars {
    if not unicode.is_default_ignorable(c) { visible.push_char(c) }
  }

  visible
}

// Controls and the like, which aren't ignorable but have nothing to show. Some would end an
// isolate. A tab is left, since a browser draws that as a space.
fn is_stray(c: Char) -> Bool {
  c is '\u{2028}' | '\u{2029}' | '\u{fff9}'..='\u{fffc}'
    or (unicode.category(c) is :control and c != '\t')
}

// Joiners, variation selectors and a flag's tags. Emoji and some scripts need them, and they have
// no direction.
fn shapes_its_neighbors(c: Char) -> Bool {
  c is '\u{180e}' | '\u{200c}' | '\u{200d}' | '\u{e0020}'..='\u{e007f}'
    or unicode.mark_category(c) is not none
}

// These are the ranges that Unicode keeps for such scripts.
fn is_right_to_left(c: Char) -> Bool {
  c is '\u{590}'..='\u{8ff}' | '\u{fb1d}'..='\u{fdff}' | '\u{fe70}'..='\u{fefe}'
    | '\u{10800}'..='\u{10fff}' | '\u{1e800}'..='\u{1efff}'
}

expect cleaned_and_isolated("Sam שרה") == "\u{2066}Sam שרה\u{2069}"
expect cleaned_and_isolated(isolated("שרה!")) == "\u{2068}שרה!\u{2069}"
