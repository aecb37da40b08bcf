// What's been found out about each whiff, in words.
import ./caption
import ./dish { Dish }
import ./explain { ExplainedWhiff }
import ./focus { Focus }
import ./house { Door, Evening, Flat }
import ./reasons
import ./smell { Trail, Whiff }
import ./timeline { Timeline }
import ./wording

// How many reasons and hints there's room for.
type Limit = Int where it >= 1

data Pan { flat: Flat, dish: Dish }

pub type Findings {
  timeline: Timeline,
  ever_shut: Set<Door>,
  pan_names: Map<Pan, Text>,  // as first written, and in the order lit
}

pub fn Findings.new(evening: Evening) -> Findings {
  var ever_shut = Set<Door>(), pan_names = Map<Pan, Text>()
  for event in evening.events {
    if event.action is :shuts(door) { _ = ever_shut.add(door) }
    if event.action is :lights(flat, name) {
      _ = pan_names.get_or_insert(Pan { flat, dish: Dish(name) }, name)
    }
  }

  Findings { timeline: Timeline(evening), ever_shut, pan_names }
}

// Returns a whiff's times, and if it's from an extra kitchen, why no known pan will do.
pub fn Findings.about(
  self,
  explained: ExplainedWhiff,
  limit: Limit = Int.max_value(),
) -> List<Text> {
  if explained.trail.source is :flat(_) { return @times(explained.trail) }
  @times(explained.trail) + @doubts(explained.whiff, limit)
}

fn Findings.times(self, trail: Trail) -> List<Text> {
  var lines = wording.departure(trail)
  for passing in trail.stair_doors() {
    if @ever_shut.has(passing.door) { lines.push(wording.passing(passing)) }
  }

  lines
}

// Says why no known pan will do: the reasons, and then the hints. Any past the limit are only
// counted, since a long log may have thousands for each whiff.
fn Findings.doubts(self, whiff: Whiff, limit: Limit) -> List<Text> {
  alibis = reasons.alibis(@timeline, whiff)
  var lines = alibis.first_items(limit).map(wording.alibi)
  if alibis.is_empty() { lines.push(wording.no_cook) }

  var left_out = max(alibis.size - limit, 0)
  for pan, name in @pan_names {
    if not pan.dish.resembles(whiff.dish) { continue }
    if lines.size < limit { lines.push(wording.hint(pan.flat, name)) } else { left_out += 1 }
  }

  if left_out > 0 { lines.push(wording.more(left_out)) }
  lines
}

// Returns the text of --why: a block for each whiff that's followed, and then the caption.
pub fn write(evening: Evening, focus: Focus = :every_dish) -> Text uses nothing {
  explanation = explain.explain(evening)
  findings = Findings(evening)
  var text = ""
  for explained in explanation.whiffs {
    if not focus.follows(explained.whiff.dish) { continue }
    text.add("{wording.traced_whiff(explained.event, explained.trail.source)}\n")
    for line in findings.about(explained) { text.add("  {line}\n") }
    text.add("\n")
  }

  for line in caption.lines(evening, explanation, focus) { text.add("{line.text}\n") }
  text
}
