import server/scenarios { CommandResult }
import ./command
import ./findings { why }
import ./picture { Picture }
import ./smell { ExtraKitchen }

test "a dish is the same in either case of any letter, and with any invisible character" {
  for code in 0..0x110000 {
    c = Char.of(u32(code)) else continue
    if unicode.is_upper(c) or unicode.is_lower(c) {
      name = "{c}a{c}"
      expect Dish(unicode.upper(name)) == Dish(name) and Dish(unicode.lower(name)) == Dish(name)
    }

    if unicode.is_default_ignorable(c) {
      for name in ["{c}thé vert{c}", "the{c}\u{301} vert", "thé {c} vert {c}"] {
        expect Dish(name) == Dish("thé vert")
      }
    }
  }

  // Turkish pairs these two letters in its own way.
  expect Dish("PİLAV") == Dish("pilav") and Dish("Ispanak") == Dish("ıspanak")
}

// Returns the code points that have any of these Unicode properties.
fn codes_with(properties: [Str]) -> Set<Int> {
  var codes = Set<Int>()
  for property in properties {
    ranges = unicode.property_ranges(property) else panic("no property {property}")
    for range in ranges.chunks(2) {
      for code in range[0]..=range[1] { _ = codes.add(code) }
    }
  }

  codes
}

// People type these as apostrophes and hyphens, though Unicode doesn't call them punctuation. Any
// character that it takes for another way of typing one of them has to count too.
fn marks_and_spaces() -> Set<Int> {
  stand_ins = ["\u{60}", "\u{b4}", "\u{2bc}", "\u{2212}"].map(mark => unicode.name_key(mark))
  var codes = codes_with(["Punctuation", "White_Space"])
  for code in codes_with(["Assigned"]) {
    c = Char.of(u32(code)) else continue
    if stand_ins.has(unicode.name_key("{c}")) { _ = codes.add(code) }
  }

  codes
}

test "no space or punctuation mark changes a dish, wherever it's put" {
  name = each("The\u{301} vert", "I\u{307}mam", "soup 12", "汤", "🧅").char_list()
  plain = Dish(name.map(c => "{c}").join(""))
  for code in marks_and_spaces() {
    mark = Char.of(u32(code)) else never
    for place in 0..=name.size {
      var marked = name.map(c => "{c}")
      marked.insert(place, "{mark}")
      expect Dish(marked.join("")) == plain
    }
  }
}

test "any other character that can be seen makes another dish" {
  ignored = marks_and_spaces().union(codes_with(["Default_Ignorable_Code_Point"]))
  stew = Dish("stew")
  for code in codes_with(["Assigned"]) {
    c = Char.of(u32(code)) else continue
    expect (Dish("st{c}ew") == stew) == ignored.has(code)
  }
}

test "a name of nothing but punctuation keeps its marks, and the gaps between them" {
  names = ["?", "!", "??", "? ?", "?!", "!?", "'", "’", "\u{200b}"]
  expect Set.of(names.map(name => Dish(name))).size == names.size
  expect Dish("?\u{200b}  ?") == Dish("? ?")
}

test "dishes that are spelled differently stay apart" {
  names = ["pate", "pâte", "pâté", "pates", "żur", "zur", "щи", "汤", "🧅", "🧄"]
  for index, name in names {
    for other in names[..index] { expect Dish(name) != Dish(other) }
  }
}

test "a dish resembles one whose name holds its own, ignoring just what matching ignores" {
  for (piece, whole, is_alike) in [
    ("ONIONS!", "fried on\u{200b}ions", true),
    ("stir fry", "pork stir-fry", true),
    ("cook`s stir−fry", "the cookʼs stir-fry", true),
    ("cook´s pie", "cook's pie", false),
    ("tea", "steak", true),
    ("cafe\u{301}", "café noir", true),
    ("?", "??", true),
    ("stir fry", "Stir-fry", false),
    ("cafe", "cafe\u{301}", false),
    ("fried onions", "onions, fried", false),
    ("?", "soup?", false),
    ("\u{200b}", "soup", false),
  ] {
    expect Dish(piece).resembles(Dish(whole)) == is_alike
    expect Dish(whole).resembles(Dish(piece)) == is_alike
  }
}

// The rest try whole logs.
test "a capital letter or an invisible character doesn't call for an extra kitchen" {
  (cooked, smelled) = each(("İmam bayıldı", "imam bayıldı"), ("onions\u{200b}", "onions"))
  drawn = picture.of_log(
    "floors 6\n19:00 Ann: lights 1A for {cooked}\n19:01 Ann: opens 1A\n19:05 Bo: smells {smelled} on 2"
  )
  expect drawn.count("pulled_chair") == 0
}

// Ann cooks the first of each pair with her door open, and Bo smells the second just outside.
fn cooked_and_smelled(pairs: [(Str, Str)]) -> Picture {
  var log = "floors 4\n"
  for (cooked, _) in pairs { log.add("19:00 Ann: lights 3A for {cooked}\n") }
  log.add("19:00 Ann: opens 3A\n")
  for (_, smelled) in pairs { log.add("19:10 Bo: smells {smelled} on 3\n") }
  picture.of_log(log)
}

test "spaces and punctuation don't call for an extra kitchen, and stay on the cards" {
  pairs = [
    ("shepherd’s pie", "shepherd's pie"),
    ("onions.", "Onions"),
    ("stir-fry", "stir fry"),
    ("meat balls", "“meatballs”"),
    ("???", "???"),
  ]
  drawn = cooked_and_smelled(pairs)
  expect drawn.notes().map(note => note.kitchen) == ["3A", "3A", "3A", "3A", "3A"]
  expect drawn.rooms_with("pulled_chair").is_empty()
  expect drawn.lettering("event")[0] == "19:00 Ann lights the stove in 3A for shepherd’s pie"
  expect drawn.lettering("event")[9].starts_with("19:10 Bo smells “meatballs” on landing 3")
}

test "letters, accents, digits, emoji and bare punctuation tell dishes apart" {
  drawn = cooked_and_smelled([
    ("onion", "onions"),
    ("pâté", "pate"),
    ("soup 1", "soup 2"),
    ("🧅 stew", "🐟 stew"),
    ("?", "!"),
  ])
  expect drawn.notes().map(note => note.kitchen) == ["2½", "2½", "2½", "2½", "2½"]
  expect drawn.kitchens_in_caption(4) == [ExtraKitchen { above: 2, opens: 19 * 60 + 9 }]
}

test "a dish that's nothing but punctuation doesn't explain another" {
  expect why("""
    floors 1
    00:00 Ann: lights 1A for ?
    00:00 Ann: opens 1A
    00:01 Bo: smells ? on 1
    00:01 Cy: smells ! on 1
    """)
    == """
      00:01 Bo smells ? on landing 1, from 1A
        left the pan at 00:00
        passed the door of 1A at 00:01

      00:01 Cy smells ! on landing 1, from 1½
        left the pan at 23:58
        passed the door of 1½ at 23:59
        no flat cooks this dish

      There is another kitchen, between the first floor and the roof.
      Its door must have opened by 23:59.
      On its stove: !

      """
}

test "a mark that stands in for an apostrophe or a hyphen calls up no kitchen" with scenarios {
  log = """
    floors 2
    19:00 Ann: lights 1A for shepherd's pie
    19:00 Ann: lights 1A for stir−fry
    19:00 Ann: opens 1A
    19:05 Bo: smells shepherd´s pie on 1
    19:06 Bo: smells shepherd`s pie on 1
    19:07 Bo: smells shepherdʼs pie on 1
    19:08 Bo: smells stir-fry on 1
    """
  stdout = """
    19:05 Bo smells shepherd´s pie on landing 1, from 1A
      left the pan at 19:04
      passed the door of 1A at 19:05

    19:06 Bo smells shepherd`s pie on landing 1, from 1A
      left the pan at 19:05
      passed the door of 1A at 19:06

    19:07 Bo smells shepherdʼs pie on landing 1, from 1A
      left the pan at 19:06
      passed the door of 1A at 19:07

    19:08 Bo smells stir-fry on landing 1, from 1A
      left the pan at 19:07
      passed the door of 1A at 19:08

    Every whiff leads back to a known pan.
    Tonight the house has no more kitchens than it should.

    """
  expect command.run("--why", input: log) == CommandResult { stdout }
}
