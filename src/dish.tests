test "a dish is the same in either case of any letter, and with any invisible character" {
  for code in 0..0x110000 {
    c = Char.of(u32(code)) else continue
    if unicode.is_upper(c) or unicode.is_lower(c) {
      name = "{c}a{c}"
      expect Dish(unicode.upper(name)) == Dish(name) and Dish(unicode.lower(name)) == Dish(name)
    }

    if unicode.is_default_ignorable(c) {
      for name in ["{c}thé vert{c}", "the{c}\u{301} vert", "thé {c} vert {c}"] {
        expect Dish(name) == Dish("thé vert")
      }
    }
  }

  // Turkish pairs these two letters in its own way.
  expect Dish("PİLAV") == Dish("pilav") and Dish("Ispanak") == Dish("ıspanak")
}

// Returns the code points that have any of these Unicode properties.
fn codes_with(properties: [Str]) -> Set<Int> {
  var codes = Set<Int>()
  for property in properties {
    ranges = unicode.property_ranges(property) else panic("no property {property}")
    for range in ranges.chunks(2) {
      for code in range[0]..=range[1] { _ = codes.add(code) }
    }
  }

  codes
}

// People type these as apostrophes and hyphens, though Unicode doesn't call them punctuation. Any
// character that it takes for another way of typing one of them has to count too.
fn marks_and_spaces() -> Set<Int> {
  stand_ins = ["\u{60}", "\u{b4}", "\u{2bc}", "\u{2212}"].map(mark => unicode.name_key(mark))
  var codes = codes_with(["Punctuation", "White_Space"])
  for code in codes_with(["Assigned"]) {
    c = Char.of(u32(code)) else continue
    if stand_ins.has(unicode.name_key("{c}")) { _ = codes.add(code) }
  }

  codes
}

test "no space or punctuation mark changes a dish, wherever it's put" {
  name = each("The\u{301} vert", "I\u{307}mam", "soup 12", "汤", "🧅").char_list()
  plain = Dish(name.map(c => "{c}").join(""))
  for code in marks_and_spaces() {
    mark = Char.of(u32(code)) else never
    for place in 0..=name.size {
      var marked = name.map(c => "{c}")
      marked.insert(place, "{mark}")
      expect Dish(marked.join("")) == plain
    }
  }
}

test "any other character that can be seen makes another dish" {
  ignored = marks_and_spaces().union(codes_with(["Default_Ignorable_Code_Point"]))
  stew = Dish("stew")
  for code in codes_with(["Assigned"]) {
    c = Char.of(u32(code)) else continue
    expect (Dish("st{c}ew") == stew) == ignored.has(code)
  }
}

test "a name of nothing but punctuation keeps its marks, and the gaps between them" {
  names = ["?", "!", "??", "? ?", "?!", "!?", "'", "’", "\u{200b}"]
  expect Set.of(names.map(name => Dish(name))).size == names.size
  expect Dish("?\u{200b}  ?") == Dish("? ?")
}

test "dishes that are spelled differently stay apart" {
  names = ["pate", "pâte", "pâté", "pates", "żur", "zur", "щи", "汤", "🧅", "🧄"]
  for index, name in names {
    for other in names[..index] { expect Dish(name) != Dish(other) }
  }
}

test "a dish resembles one whose name holds its own, ignoring just what matching ignores" {
  for (piece, whole, is_alike) in [
    ("ONIONS!", "fried on\u{200b}ions", true),
    ("stir fry", "pork stir-fry", true),
    ("cook`s stir−fry", "the cookʼs stir-fry", true),
    ("cook´s pie", "cook's pie", false),
    ("tea", "steak", true),
    ("cafe\u{301}", "café noir", true),
    ("?", "??", true),
    ("stir fry", "Stir-fry", false),
    ("cafe", "cafe\u{301}", false),
    ("fried onions", "onions, fried", false),
    ("?", "soup?", false),
    ("\u{200b}", "soup", false),
  ] {
    expect Dish(piece).resembles(Dish(whole)) == is_alike
    expect Dish(whole).resembles(Dish(piece)) == is_alike
  }
}
