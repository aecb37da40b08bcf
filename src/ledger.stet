// The log itself, set under the house as one enamel card for each event.
import markup
import ./enamel
import ./house { Action, Event }
import ./lettering { Paragraph, Style }
import ./wording

const columns = 3
const margin = 40
const column_width = (enamel.poster_width - 2 * margin) / columns
const text_indent = 88
const text_width = column_width - text_indent - 16
const padding = 13

// A traced whiff has a note that says where it came from, and findings that say when and why.
pub data Entry { event: Event, note: Text? = none, findings: List<Text> = [] }

fn color_of(action: Action) -> Str {
  match action {
    :lights(_, _) | :turns_off(_) => enamel.pink
    :opens(_) | :shuts(_) => enamel.pale_mint
    :smells(_, _) => enamel.butter
  }
}

fn Entry.paragraphs(self) -> List<Paragraph> {
  var paragraphs: List<Paragraph> = [
    Paragraph(wording.sentence(@event), Style { size: 19 }, text_width),
  ]
  if @note is some(note) {
    style = Style { size: 16, color: enamel.cocoa, is_italic: true }
    paragraphs.push(Paragraph(note, style, text_width))
  }

  // The space above each finding tells it from the wrapped end of the one before.
  for finding in @findings {
    paragraphs.push(Paragraph(finding, Style { size: 16, space_above: 5 }, text_width))
  }

  paragraphs
}

fn Entry.height(self) -> Int { lettering.height_of(@paragraphs()) + 2 * padding }

fn Entry.draw(self, x: Int, y: Int, height: Int) -> Html {
  time = house.clock_time(@event.minute)
  """
    <g class="event"><rect x="{x + 2}" y="{y + 2}" width="{column_width - 4}" height="{height - 4}" rx="7" fill="{color_of(@event.action)}" stroke="{enamel.ink}" stroke-opacity=".3"/>
    <path d="M{x + 8} {y + 22}v-9q0-5 5-5h30" fill="none" stroke="#fff" stroke-opacity=".7" stroke-width="2.5" stroke-linecap="round"/>
    <text x="{x + 18}" y="{y + padding + 19}" font-size="18" font-weight="bold" fill="{enamel.ink}">{time}</text>
    {lettering.draw(@paragraphs(), x + text_indent, y + padding)}</g>

    """
}

// Sets the entries from left to right, row by row. Returns the drawing, and where it ends.
pub fn draw(entries: [Entry], top: Int) -> (Html, Int) {
  var svg: Html = "", y = top
  for row in entries.chunks(columns) {
    height = row.map(entry => entry.height()).max() else panic("a row is never empty")
    for column, entry in row {
      svg.add(entry.draw(margin + column * column_width, y, height))
    }

    y += height
  }

  (svg, y)
}
