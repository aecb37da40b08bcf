// Makes up an evening from a seed. The neighbors only report smells that really reach them, and on
// most evenings some of those come from a kitchen that the log leaves out.
import random
import ./dish { Dish }
import ./house { Action, Evening, Event, Flat, Floor, Minute, Side }
import ./smell { ExtraKitchen, Search, Whiff }
import ./timeline { Timeline }

const streets: List<Text> = [
  "Quince Street", "Gasworks Row", "Little Ladle Lane", "Tram Depot Road", "Saffron Hill",
  "Cistern Walk", "Pigeon Court", "Old Dairy Passage",
]

const names: List<Text> = [
  "Mrs Okafor", "Mr Bell", "Madame Zhu", "Dr Lindqvist", "Little Dora", "Old Tomasz",
  "Miss Adeyemi", "Captain Ferreira", "Sister Agnes", "Mr Haddad", "Aunt Pilar", "Young Ivo",
  "Professor Rao", "Widow Kaminski",
]

const dishes: List<Text> = [
  "onions", "cabbage", "burnt toast", "kippers", "cardamom buns", "lentil soup", "fried plantain",
  "plum jam", "garlic", "pancakes", "goulash", "hot chocolate",
]

type Author { rng: random.Rng, evening: Evening, tenants: List<Text> }

pub fn evening_from(seed: Int) -> Evening uses nothing {
  var rng = random.new(seed)
  floors = Floor(rng.between(5, 6))
  address = "{rng.between(2, 88)} {streets[rng.below(streets.size)]}"
  tenants = rng.sample(names, 2 * floors)
  menu = rng.sample(dishes, 4)
  var author = Author { rng, evening: Evening { address, floors, events: [] }, tenants }
  author.write(menu)
  author.evening
}

// The stoves and doors all come first, since they decide what can be smelled.
fn Author.write(edit self, menu: [Text]) {
  start = 18 * 60 + @rng.below(90)
  cook_floors = @rng.sample([1, 2], 2) + [@rng.between(3, @evening.floors)]
  cooks = cook_floors.map(floor => @flat_on(Floor(floor)))
  first_served = @cook(cooks[0], menu[0], start)
  second_served = @cook(cooks[1], menu[1], start + @rng.between(15, 30))

  // The third cook never opens the door.
  @add(start + @rng.between(5, 40), cooks[2], :lights(cooks[2], menu[2]))

  // Someone has had enough, and shuts a stair door, though it may not stay shut.
  floor = Floor(@rng.between(2, @evening.floors))
  shut_at = second_served + @rng.between(6, 12)
  @add(shut_at, @flat_on(floor), :shuts(:stairs(floor)))
  if @rng.chance(0.4) {
    @add(shut_at + @rng.between(5, 20), @flat_on(floor), :opens(:stairs(floor)))
  }

  timeline = Timeline(@evening)
  @notice(timeline, :flat(cooks[0]), menu[0], first_served)
  @notice(timeline, :flat(cooks[1]), menu[1], second_served)
  if @rng.chance(0.8) {
    // The stranger may be making the very dish that's shut in with the third cook.
    above = Floor(@rng.between(3, @evening.floors - 1))
    opens = shut_at + @rng.between(4, 25)
    @notice(timeline, :extra(ExtraKitchen { above, opens }), menu[@rng.between(2, 3)], opens)
  }
}

fn Author.flat_on(edit self, floor: Floor) -> Flat { Flat { floor, side: Side.all[@rng.below(2)] } }

// Logs something that a flat's tenant does, in its place in time.
fn Author.add(edit self, minute: Int, home: Flat, take action: Action) {
  who = @tenants[2 * (home.floor - 1) + Int(home.side)]
  place = @evening.events.partition_point(event => event.minute <= minute)
  @evening.events.insert(place, Event { minute: Minute(minute), who, action })
}

// Cooks a dish and airs the kitchen. Returns the minute in which the door opens.
fn Author.cook(edit self, flat: Flat, dish: Str, start: Int) -> Int {
  opened = start + @rng.between(3, 10)
  @add(start, flat, :lights(flat, dish))
  @add(opened, flat, :opens(:flat(flat)))
  @add(opened + @rng.between(2, 9), flat, :shuts(:flat(flat)))
  @add(opened + @rng.between(5, 15), flat, :turns_off(flat))
  opened
}

// On the kitchen's landing and the next two up, someone may notice the smell as it first gets
// there.
fn Author.notice(edit self, timeline: Timeline, source: smell.Source, dish: Str, since: Int) {
  require source.floor() <= timeline.floors

  nearest = source.floor()
  for floor in nearest..=min(nearest + 2, timeline.floors) {
    is_beside_kitchen = (smell.landing_of(floor) - source.level()).abs() == 1
    if not (is_beside_kitchen or floor == nearest + 1 or @rng.chance(0.55)) { continue }
    for minute in since..since + smell.lifetime {
      search = Search(timeline, Whiff { floor, minute, dish: Dish(dish) })
      if search.trail_from(timeline, source) is none { continue }
      @add(minute, @flat_on(floor), :smells(floor, dish))
      break
    }
  }
}
