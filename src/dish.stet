// Says which names count as the same dish, and which are only alike.
import unicode

// Two dishes are the same if they differ only in case, in how an accent was typed, in characters
// that can't be seen, or in spaces and punctuation. A name that's all punctuation keeps those two.
pub type Dish { key: Text }

pub fn Dish.new(name: Str) -> Dish { Dish { key: plain_spelling(name) } }

fn plain_spelling(name: Str) -> Text {
  visible = unicode.split_where(name, unicode.is_default_ignorable).join("")
  bare = unicode.split_where(visible, c => c.is_space() or is_punctuation(c)).join("")
  spelling = if bare.is_empty() { unicode.words(visible).join(" ") } else { bare }

  // The capital of ŉ is ʼN, which has just lost its apostrophe.
  key = unicode.name_key(spelling.replace("ŉ", "n"))

  // Turkish pairs I with ı and İ with i, so all four have to count as one letter.
  key.replace("ı", "i").replace("i\u{307}", "i")
}

fn is_punctuation(c: Char) -> Bool {
  // These get typed as apostrophes and hyphens. The last two are Greek codes for the first two.
  c is '\u{60}' | '\u{b4}' | '\u{2bc}' | '\u{2212}' | '\u{1fef}' | '\u{1ffd}'
    or unicode.category(c).label.starts_with("P")
}

// Says whether these are different dishes, and one's name is part of the other's. A name with
// nothing visible in it is like no other.
pub fn Dish.resembles(self, other: Dish) -> Bool {
  is_part_of(@key, other.key) or is_part_of(other.key, @key)
}

fn is_part_of(piece: Str, whole: Str) -> Bool {
  0 < piece.size < whole.size and whole.contains(piece)
}

pub spec fn Dish.is_named(self, name: Str) -> Bool { key_of(name) == @key }

// The result is optional only so that a proof needn't show that the call returns.
fn key_of(name: Str) -> Text? { plain_spelling(name) }
