// Which dishes are followed. That only decides what's shown: the trails and the extra kitchens are
// always worked out from the whole log.
import ./dish { Dish }
import ./house { Evening, Event }

pub type Focus = every_dish | one_dish(Dish, spelling: Text)

// Follows the dish of this name, as its first whiff spells it. Returns none if nobody smells it.
pub fn Focus.on(evening: Evening, name: Str) -> Focus? {
  claim (result is none) == not any event in evening.events { is_whiff_of(event, name) }
  claim if result is some(focus) {
    focus is :one_dish(dish, spelling) and dish.is_named(name) and dish.is_named(spelling)
  }

  dish = Dish(name)
  for event in evening.events {
    if event.action is :smells(_, spelling) and Dish(spelling) == dish {
      return :one_dish(dish, spelling)
    }
  }

  none
}

spec fn is_whiff_of(event: Event, name: Str) -> Bool {
  event.action is :smells(_, spelling)
    and any dish: Dish { dish.is_named(name) and dish.is_named(spelling) }
}

pub fn Focus.follows(self, dish: Dish) -> Bool {
  match self {
    :every_dish => true
    :one_dish(followed, _) => dish == followed
  }
}
