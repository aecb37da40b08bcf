// What the caption says, apart from how it's lettered.
import ./dish { Dish }
import ./explain { Explanation }
import ./focus { Focus }
import ./house { Evening }
import ./smell { ExtraKitchen }
import ./wording

// Each remark is a headline and a conclusion, and for an extra kitchen, a menu of the dishes that
// are followed, if it has any.
pub type Role = opening | headline | conclusion | menu

pub data Line { role: Role, text: Text }

pub fn lines(evening: Evening, explanation: Explanation, focus: Focus) -> List<Line> {
  if explanation.extras.is_empty() {
    return remark(wording.all_clear(not explanation.whiffs.is_empty()))
  }

  var caption = List<Line>()
  if explanation.extras.size > 1 { caption.push(Line { role: :opening, text: wording.one_way }) }

  menus = menus_of(explanation)
  for kitchen in explanation.extras {
    menu = menus.get(kitchen) else panic("each kitchen has a whiff that no other explains")
    caption.append(remark(wording.discovery(kitchen, evening.floors)))
    names = menu.filter((dish, _) => focus.follows(dish)).values()
    if not names.is_empty() {
      caption.push(Line { role: :menu, text: wording.menu(names) })
    }
  }

  caption
}

fn remark(sentences: (Text, Text)) -> List<Line> {
  [Line { role: :headline, text: sentences.0 }, Line { role: :conclusion, text: sentences.1 }]
}

// Returns the dishes blamed on each kitchen, in the order and spelling of their first whiffs.
fn menus_of(explanation: Explanation) -> Map<ExtraKitchen, Map<Dish, Text>> {
  var menus = Map<ExtraKitchen, Map<Dish, Text>>()
  for explained in explanation.whiffs {
    if explained.trail.source is :extra(kitchen) and explained.event.action is :smells(_, name) {
      _ = menus.get_or_insert(kitchen, Map()).get_or_insert(explained.whiff.dish, name)
    }
  }

  menus
}
