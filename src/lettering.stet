// Sets text in lines that fit their space. The viewer supplies the font, so widths are estimated on
// the generous side: they hold for DejaVu Serif, which is the widest of the usual serif fonts,
// except for a few rare characters such as Ǆ and ‱.
import markup
import unicode
import unicode/wrapping
import ./enamel

pub const fonts = "Georgia, 'Liberation Serif', 'Times New Roman', 'DejaVu Serif', serif"

pub data Style {
  size: Int,
  color: Text = enamel.ink,
  is_italic: Bool = false,
  is_centered: Bool = false,
  space_above: Int = 0,
}

pub fn Style.line_height(self) -> Int { @size * 13 / 10 }

// In hundredths of the font's size.
table char_width(c: Char) -> Int {
  ' ' or ',' or '.' or ':' or '\'' or 'i' or 'j' or 'l' => 34
  'f' or 'r' or 't' or '-'      => 48
  'm' or 'w'                    => 96
  'a'..='z' or '0'..='9' or '–' => 65
  'M' or 'W'                    => 104
  'A'..='Z'                     => 88
  '\u{0}'..='\u{1fff}'          => 115
  else                          => 135
}

pub fn Style.width_of(self, text: Str) -> F64 {
  F64(text.char_list().sum(c => char_width(c)) * @size) / 100.0
}

// Breaks at spaces where it can, and inside a word that's wider than a line.
pub fn Style.wrap(self, text: Str, width: Int) -> List<Text> {
  var lines = List<Text>()
  for row in wrapping.at_spaces(text, F64(width), word => @width_of(word)) {
    var line = ""
    for letter in unicode.graphemes(row) {
      if not line.is_empty() and @width_of(line + letter) > F64(width) + 0.01 {
        lines.push(replace(edit line, ""))
      }

      line.add(letter)
    }

    lines.push(line)
  }

  lines
}

// Lines of text in one style, ready to be placed.
pub data Paragraph { style: Style, lines: List<Text> }

pub fn Paragraph.new(text: Str, style: Style, width: Int) -> Paragraph {
  Paragraph { style, lines: style.wrap(text, width) }
}

pub fn height_of(paragraphs: [Paragraph]) -> Int {
  paragraphs.sum(paragraph => {
    paragraph.style.space_above + paragraph.lines.size * paragraph.style.line_height()
  })
}

// Stacks the paragraphs downward from `top`.
pub fn draw(paragraphs: [Paragraph], x: Int, top: Int) -> Html {
  var svg: Html = "", y = top
  for paragraph in paragraphs {
    style = paragraph.style
    slant = if style.is_italic { "italic" } else { "normal" }
    anchor = if style.is_centered { "middle" } else { "start" }
    y += style.space_above
    for line in paragraph.lines {
      svg.add("""
        <text x="{x}" y="{y + style.size}" font-size="{style.size}" font-style="{slant}" text-anchor="{anchor}" fill="{style.color}">{line}</text>
        """)
      y += style.line_height()
    }
  }

  svg
}

expect Style { size: 10 }.wrap("a pan of beans", 60) == ["a pan of", "beans"]
expect Style { size: 10 }.wrap("aaaaaaaaaaaa b", 60) == ["aaaaaaaaa", "aaa", "b"]

test "wrapping keeps every letter, and every line fits" (words: List<Text>, width: u8) {
  style = Style { size: 10 }
  text = unicode.words(words.join(" ")).join(" ")
  lines = style.wrap(text, Int(width) + 20)
  expect lines.join("").replace(" ", "") == text.replace(" ", "")
  for line in lines {
    expect style.width_of(line) <= F64(width) + 20.01 or unicode.grapheme_count(line) == 1
  }
}
