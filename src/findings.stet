// What's been found out about each whiff, in words.
import ./caption
import ./explain { Explanation }
import ./house { Door, Evening }
import ./reasons
import ./smell { Trail, Whiff }
import ./timeline { Timeline }
import ./wording

pub type Findings { explanation: read Explanation, timeline: Timeline, ever_shut: Set<Door> }

pub fn Findings.new(evening: Evening, explanation: Explanation) -> Findings {
  var ever_shut = Set<Door>()
  for event in evening.events {
    if event.action is :shuts(door) { _ = ever_shut.add(door) }
  }

  Findings { explanation, timeline: Timeline(evening), ever_shut }
}

// Returns the lines about a whiff, given its place among the log's whiffs.
pub fn Findings.about(self, index: Int) -> List<Text> {
  trail = @explanation.trails[index]
  if trail.source is :flat(_) { return @times(trail) }
  @times(trail) + @doubts(@explanation.whiffs[index])
}

fn Findings.times(self, trail: Trail) -> List<Text> {
  var lines = wording.departure(trail)
  for passing in trail.stair_doors() {
    if @ever_shut.has(passing.door) { lines.push(wording.passing(passing)) }
  }

  lines
}

// Says why no known pan will do.
fn Findings.doubts(self, whiff: Whiff) -> List<Text> {
  alibis = reasons.alibis(@timeline, whiff)
  if alibis.is_empty() { [wording.no_cook] } else { alibis.map(wording.alibi) }
}

// Returns the text of --why: a block for each whiff, and then the caption.
pub fn write(evening: Evening) -> Text uses nothing {
  explanation = explain.explain(evening)
  findings = Findings(evening, explanation)
  var text = ""
  for index, sniff in evening.sniffs() {
    kitchen = wording.kitchen_name(explanation.trails[index].source)
    text.add("{house.clock_time(sniff.minute)} {wording.sentence(sniff)}, from {kitchen}\n")
    for line in findings.about(index) { text.add("  {line}\n") }
    text.add("\n")
  }

  for line in caption.lines(evening, explanation) { text.add("{line.text}\n") }
  text
}
