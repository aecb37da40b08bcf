// Puts the poster together, from the top: the title, the house, the caption and the log.
import markup
import ./building
import ./caption
import ./enamel { poster_width }
import ./explain { Explanation }
import ./extra_room
import ./findings { Findings }
import ./focus { Focus }
import ./footprints { Footprints }
import ./glaze
import ./house { Evening }
import ./ledger { Entry }
import ./lettering { Paragraph, Style }
import ./plan { Plan, tile }
import ./props
import ./scene { Scene }
import ./tiles
import ./wording

const plaque_margin = 100
const plaque_padding = 30
const plaque_text_width = poster_width - 2 * plaque_margin - 2 * plaque_padding
const remark_spacing = 32
const doubts_per_card = 3

// No clock, file or fresh random number can get in, so the same evening gives the same poster.
pub fn draw(evening: Evening, focus: Focus = :every_dish) -> Text uses nothing {
  explanation = explain.explain(evening)
  scene = Scene(evening, explanation, focus)
  (heading, heading_end) = plaque(heading_of(evening, focus), 56)
  plan = Plan(evening.floors, heading_end, explanation.extras.map(kitchen => kitchen.above))
  footprints = Footprints(plan, scene.legs)
  (sign, caption_end) = plaque(caption_of(evening, explanation, focus), plan.street() + 100)
  wall_end = (caption_end + 24).round_up(tile)
  wall = tiles.draw(plan, wall_end)
  backdrops = plan.gaps_above.map(above => extra_room.backdrop(plan, above))
  extra_rooms = explanation.extras.map(kitchen => extra_room.furnish(plan, kitchen))
  (log, log_end) = ledger.draw(entries_of(evening, explanation, focus, footprints), wall_end + 28)
  height = log_end + 40
  svg: Html = """
    <svg xmlns="http://www.w3.org/2000/svg" width="{poster_width}" height="{height}" viewBox="0 0 {poster_width} {height}" font-family="{lettering.fonts}">
    <title>{wording.title}</title>
    {props.definitions}
    <rect width="{poster_width}" height="{height}" fill="{enamel.night}"/>
    {wall.colors}
    {backdrops}
    {glaze.draw(plan, scene)}
    <g fill="none" stroke="{enamel.ink}" stroke-width="2.5" stroke-linecap="round" stroke-linejoin="round">
    {building.draw(plan, scene)}
    {extra_rooms}
    </g>
    {wall.finish}
    {footprints.draw()}
    <rect x="-8" y="{wall_end}" width="{poster_width + 16}" height="{height - wall_end}" fill="{enamel.cream}" stroke="{enamel.ink}" stroke-width="8"/>
    <g class="heading">{heading}</g>
    <g class="caption">{sign}</g>
    {log}
    <rect width="{poster_width}" height="{height}" fill="none" stroke="{enamel.ink}" stroke-width="28"/>
    </svg>

    """
  svg.xml()
}

fn centered(text: Str, take style: Style) -> Paragraph {
  Paragraph(text, Style { ..style, is_centered: true }, plaque_text_width)
}

fn heading_of(evening: Evening, focus: Focus) -> List<Paragraph> {
  var paragraphs: List<Paragraph> = [centered(wording.title, Style { size: 66 })]
  if evening.address is some(address) {
    style = Style { size: 28, color: enamel.rose, is_italic: true }
    paragraphs.push(centered(wording.evening_at(address), style))
  }

  if focus is :one_dish(_, spelling) {
    style = Style { size: 28, color: enamel.cocoa, space_above: 4 }
    paragraphs.push(centered(wording.on_the_trail(spelling), style))
  }

  paragraphs
}

fn caption_of(evening: Evening, explanation: Explanation, focus: Focus) -> List<Paragraph> {
  var paragraphs = List<Paragraph>()
  for index, line in caption.lines(evening, explanation, focus) {
    style = match line.role {
      :opening => Style { size: 28, is_italic: true }
      :headline => Style { size: 28, space_above: if index == 0 { 0 } else { remark_spacing } }
      :conclusion => Style { size: 34, color: enamel.rose, is_italic: true }
      :menu => Style { size: 24, color: enamel.cocoa, space_above: 4 }
    }

    paragraphs.push(centered(line.text, style))
  }

  paragraphs
}

fn entries_of(
  evening: Evening,
  explanation: Explanation,
  focus: Focus,
  footprints: Footprints,
) -> List<Entry> {
  findings = Findings(evening)
  var entries = evening.events.map(event => Entry { event })
  for explained in explanation.whiffs {
    if not focus.follows(explained.whiff.dish) { continue }
    edit entry = entries[explained.event_index]
    entry.note = wording.note(explained.trail.source, footprints.numbers_along(explained.trail))
    entry.findings = findings.about(explained, limit: doubts_per_card)
  }

  entries
}

// Draws an enamel sign across the poster. Returns the drawing, and where it ends.
fn plaque(paragraphs: [Paragraph], top: Int) -> (Html, Int) {
  width = poster_width - 2 * plaque_margin
  height = lettering.height_of(paragraphs) + 2 * plaque_padding
  svg: Html = """
    <rect x="{plaque_margin}" y="{top}" width="{width}" height="{height}" rx="30" fill="{enamel.cream}" stroke="{enamel.ink}" stroke-width="6"/>
    <rect x="{plaque_margin + 11}" y="{top + 11}" width="{width - 22}" height="{height - 22}" rx="20" fill="none" stroke="{enamel.pink}" stroke-width="6"/>
    {lettering.draw(paragraphs, poster_width / 2, top + plaque_padding - 3)}
    """
  (svg, top + height)
}
