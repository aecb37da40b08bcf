// Sets text in lines that fit their space. The viewer supplies the font, so widths are estimated on
// the generous side: they hold for DejaVu Serif, which is the widest of the usual serif fonts,
// except for a few rare characters such as Ǆ and ‱.
import markup
import unicode
import ./enamel

pub const fonts = "Georgia, 'Liberation Serif', 'Times New Roman', 'DejaVu Serif', serif"

pub data Style {
  size: Int,
  color: Text = enamel.ink,
  is_italic: Bool = false,
  is_centered: Bool = false,
  space_above: Int = 0,
}

pub fn Style.line_height(self) -> Int { @size * 13 / 10 }

// In hundredths of the font's size.
table char_width(c: Char) -> Int {
  ' ' or ',' or '.' or ':' or '\'' or 'i' or 'j' or 'l' => 34
  'f' or 'r' or 't' or '-'      => 48
  'm' or 'w'                    => 96
  'a'..='z' or '0'..='9' or '–' => 65
  'M' or 'W'                    => 104
  'A'..='Z'                     => 88
  '\u{0}'..='\u{1fff}'          => 115
  else                          => 135
}

pub fn Style.width_of(self, text: Str) -> F64 {
  F64(text.char_list().sum(c => char_width(c)) * @size) / 100.0
}

fn Style.fits(self, text: Str, width: Int) -> Bool { @width_of(text) <= F64(width) + 0.01 }

// That takes in a floor, a flat, a time and a run of footprints.
fn is_number(word: Str) -> Bool { word.bytes.first() is some(byte) and byte.is_digit() }

// Breaks at spaces where it can, and inside a word that's wider than a line.
pub fn Style.wrap(self, text: Str, width: Int) -> List<Text> {
  words = text.words().list().flat_map(word => @cut_to_fit(word, width))
  var lines = List<Text>(), start = 0
  for at in 1..words.size {
    if @fits(words[start..at + 1].join(" "), width) { continue }
    next = start + @break_in(words[start..at + 1], width)
    lines.push(words[start..next].join(" "))
    start = next
  }

  lines.push(words[start..].join(" "))
  lines
}

fn Style.cut_to_fit(self, word: Str, width: Int) -> List<Text> {
  if @fits(word, width) { return [word] }
  var pieces = List<Text>(), piece = ""
  for letter in unicode.graphemes(word) {
    if not piece.is_empty() and not @fits(piece + letter, width) {
      pieces.push(replace(edit piece, ""))
    }

    piece.add(letter)
  }

  pieces.push(piece)
  pieces
}

// Returns how many of these words stay on a line that the last of them overflows. Numbers take the
// word before them to the next line. If they're too many for that, the last takes just one along.
fn Style.break_in(self, words: [Text], width: Int) -> Int {
  last = words.size - 1
  if words.find_last_where(word => not is_number(word)) is some(lead)
      and (lead == last or @fits(words[lead..].join(" "), width)) {
    return lead
  }

  if @fits(words[last - 1..].join(" "), width) { last - 1 } else { last }
}

// Lines of text in one style, ready to be placed.
pub data Paragraph { style: Style, lines: List<Text> }

pub fn Paragraph.new(text: Str, style: Style, width: Int) -> Paragraph {
  Paragraph { style, lines: style.wrap(text, width) }
}

pub fn height_of(paragraphs: [Paragraph]) -> Int {
  paragraphs.sum(paragraph => {
    paragraph.style.space_above + paragraph.lines.size * paragraph.style.line_height()
  })
}

// Stacks the paragraphs downward from `top`.
pub fn draw(paragraphs: [Paragraph], x: Int, top: Int) -> Html {
  var svg: Html = "", y = top
  for paragraph in paragraphs {
    style = paragraph.style
    slant = if style.is_italic { "italic" } else { "normal" }
    anchor = if style.is_centered { "middle" } else { "start" }
    y += style.space_above
    for line in paragraph.lines {
      svg.add("""
        <text x="{x}" y="{y + style.size}" font-size="{style.size}" font-style="{slant}" text-anchor="{anchor}" fill="{style.color}">{line}</text>
        """)
      y += style.line_height()
    }
  }

  svg
}

expect Style { size: 10 }.wrap("a pan of beans", 60) == ["a pan of", "beans"]
expect Style { size: 10 }.wrap("aaaaaaaaaaaa b", 60) == ["aaaaaaaaa", "aaa b"]

test "a number stays with the word before it, if there's room for the two" {
  style = Style { size: 10 }
  for number in ["4", "1A", "4½", "19:42", "1–3,"] {
    expect style.wrap("a dish of {number}", 55) == ["a dish", "of {number}"]
  }

  expect style.wrap("a pan of 1 2", 60) == ["a pan", "of 1 2"]
  expect style.wrap("of 10 20 30 40", 65) == ["of 10 20", "30 40"]
  expect style.wrap("aaaaaaaaaaaa 4", 60) == ["aaaaaaaaa", "aaa 4"]
  expect style.wrap("aaaaaaaaa 4", 60) == ["aaaaaaaaa", "4"]
}

test "wrapping keeps every letter, and every line fits" (words: List<Text>, width: u8) {
  style = Style { size: 10 }
  text = unicode.words(words.join(" ")).join(" ")
  lines = style.wrap(text, Int(width) + 20)
  expect lines.join("").replace(" ", "") == text.replace(" ", "")
  for line in lines {
    expect style.width_of(line) <= F64(width) + 20.01 or unicode.grapheme_count(line) == 1
  }
}
