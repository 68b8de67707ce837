import keys
import random { Rng }
import unicode
import server/scenarios
import server/test_db
import ./scene { FoodBank, fake_keys, found_by, listed, lot_body, with_server }

with scenarios
with Keys, keys.KeyChecks = fake_keys()

test "only the warehouse records a lot, and everyone sees it" {
  with_server(() => {
    bank = FoodBank()
    north = bank.add_pantry("North")
    for client in [bank.coordinator, north.manager] {
      expect client.post("/lots", lot_body("Rice", 5, 1000)).status() == 403
    }

    lot = north.manager.get("/lots/{bank.add_lot(cases: 5, case_grams: 2500)}")
    expect lot.int_at("cases_left") == 5 and lot.int_at("case_grams") == 2500
    expect north.manager.get("/lots/99").status() == 404
  })
}

test "a lot's numbers have to be in range" {
  with_server(() => {
    bank = FoodBank()
    for (cases, case_grams) in [(0, 1), (1, 0), (-1, 1), (1_000_001, 1), (1, 10_000_001)] {
      expect bank.warehouse.post("/lots", lot_body("Rice", cases, case_grams)).status() == 400
    }

    expect bank.warehouse.post("/lots", lot_body("Rice", 1_000_000, 10_000_000)).status() == 201
  })
}

test "a lot is on offer until its last case is claimed" {
  with_server(() => {
    bank = FoodBank()
    (north, lot) = (bank.add_pantry("North", share: 9000), bank.add_lot(2))
    for _ in 0..2 {
      expect listed(north.manager, "/lots?available=true") == [lot]
      _ = north.reserve(lot, 1)
    }

    expect listed(north.manager, "/lots?available=true").is_empty()
  })
}

test "lots are found by product or source, newest first" {
  with_server(() => {
    bank = FoodBank()
    for product in ["Peanut butter", "100% juice"] { _ = bank.add_lot(1, product: product) }
    expect bank.warehouse.get("/lots").text_at("items.0.product") == "100% juice"

    for (search, found) in [("PEANUT", 1), ("hill", 2), ("%25", 1), ("rice", 0)] {
      expect bank.warehouse.get("/lots?search={search}").int_at("items.size") == found
    }
  })
}

test "a search finds a lot whether or not its accent was typed" {
  with_server(() => {
    bank = FoodBank()
    for product in ["Jalapeño peppers", "Jalapeno peppers"] {
      _ = bank.add_lot(1, product: product)
    }

    for words in ["jalapeno", "jalapeño"] { expect found_by(bank, words) == [2, 1] }
  })
}

// Returns each Latin letter that Unicode splits into a plain letter and marks.
fn accented_letters() -> List<Text> {
  List
    .filled_by(0x20000, code => u32(code))
    .filter_map(code => Char.of(code))
    .filter(letter => unicode.script(letter) == :latin)
    .map(letter => "{letter}")
    .filter(letter => unicode.nfd(letter).char_count() > 1)
}

// Returns the letters as they are, with their marks apart, and with no marks.
fn spellings(letters: [Text]) -> List<Text> {
  plain = letters.map(letter => "{unicode.nfd(letter).char_list()[0]}")
  [letters.join(""), unicode.nfd(letters.join("")), plain.join("")]
}

test "each spelling of every accented Latin letter finds the others, in a product or a source" {
  set_time_limit(2m)
  (field, other_field) = each(("product", "source"), ("source", "product"))
  letters = accented_letters()
  expect letters.size > 400
  with_server(() => {
    bank = FoodBank()
    for some_letters in letters.chunks(50) {
      var newest_first = List<Int>()
      for name in spellings(some_letters) {
        body = json.object().put(field, name).put(other_field, "-").put("cases", 1)
        lot = bank.warehouse.post("/lots", body.put("case_grams", 1).finish())
        expect lot.text_at(field) == name
        newest_first.insert(0, lot.int_at("id"))
      }

      for words in spellings(some_letters) { expect found_by(bank, words) == newest_first }
    }
  })
}

test "a search doesn't match a part of a Korean or a Japanese syllable" {
  with_server(() => {
    bank = FoodBank()
    lot = bank.add_lot(1, product: "김치 ねぎ")
    for words in ["김", "ねぎ"] { expect found_by(bank, words) == [lot] }
    for words in ["기", "ねき"] { expect found_by(bank, words).is_empty() }
  })
}

test "a search finds a lot despite a curly apostrophe, or a space at its end" {
  (product, words) = each(("Trader Joe’s hummus", "joe's"), ("Peanut butter", "peanut butter "))
  with_server(() => {
    bank = FoodBank()
    lot = bank.add_lot(1, product: product)
    expect found_by(bank, words) == [lot]
  })
}

// Each text has the characters that a search takes for one another.
fn lookalikes() -> List<Text> {
  spaces = List
    .filled_by(0x10000, code => u32(code))
    .filter_map(code => Char.of(code))
    .filter(char => char.is_space())
    .map(char => "{char}")
  [spaces.join(""), "'‘’", "\"“”", "-\u{2010}\u{2011}\u{2012}\u{2013}\u{2014}\u{2015}", "σςΣ"]
}

test "each kind of space, quote, dash and sigma finds the others, in a product or a source" {
  set_time_limit(2m)
  (field, other_field) = each(("product", "source"), ("source", "product"))
  with_server(() => {
    bank = FoodBank()
    for alike in lookalikes() {
      names = alike.char_list().map(char => "a{char} b{char}c")
      var newest_first = List<Int>()
      for name in names {
        body = json.object().put(field, name).put(other_field, "x").put("cases", 1)
        lot = bank.warehouse.post("/lots", body.put("case_grams", 1).finish())
        expect lot.text_at(field) == name
        newest_first.insert(0, lot.int_at("id"))
      }

      for words in names { expect found_by(bank, words) == newest_first }
    }
  })
}

// README.md's rule for what a search compares, where `alike` is `lookalikes()`.
fn plainly(text: Str, alike: [Text]) -> Text {
  var plain = ""
  for char in unicode.lower_simple(unicode.nfd(text)).chars {
    if char is '\u{300}'..='\u{36f}' { continue }
    usual = if char.is_space() {
      ' '
    } else {
      alike.first_where(group => group.contains("{char}"))?.char_list().first() else char
    }

    if usual != ' ' or not plain.ends_with(" ") { plain.push_char(usual) }
  }

  plain
}

// Returns the lots that have the words exactly, but for case and accents.
fn literal_matches(words: Str) -> List<Int> {
  pattern = "%{db.escape_like(words)}%"
  test_db.rows("select id from lot where without_accents(product) ilike without_accents({pattern})")
    .map(row => row[0]?.to_int() else panic("a lot has an id"))
}

// The text isn't blank. It may have SQL's wildcards, and accents that belong to no letter.
fn awkward_text(edit rng: Rng, most: Int) -> Text {
  chars = "aAé\u{301}   \n\u{a0}\u{2003}'’\"”-–σςΣ%_\\".char_list()
  loop {
    var text = ""
    for _ in 0..rng.between(1, most) { text.push_char(chars[rng.below(chars.size)]) }
    if not unicode.trim(text).is_empty() { return text }
  }
}

test "a search finds just the lots that the plain rule does, and every literal match" {
  set_time_limit(2m)
  var rng = random.new(each(1, 2, 3))
  products = List.filled_by(60, _ => awkward_text(edit rng, most: 20))
  searches = List.filled_by(150, _ => awkward_text(edit rng, most: 5))
  alike = lookalikes()
  with_server(() => {
    bank = FoodBank()
    for product in products {
      body = json.object().put("product", product).put("source", product).put("cases", 1)
      expect bank.warehouse.post("/lots", body.put("case_grams", 1).finish()).status() == 201
    }

    names = products.map(product => plainly(product, alike))
    for words in searches {
      found = found_by(bank, words)
      wanted = plainly(words, alike)
      expect literal_matches(words).all(id => found.has(id))
      expect found == List
        .filled_by(names.size, at => names.size - at)
        .filter(id => names[id - 1].contains(wanted.trim()))
    }
  })
}

test "extra white space doesn't count toward a search's length, and isn't a search by itself" {
  with_server(() => {
    bank = FoodBank()
    half = "a".repeat(99)
    lot = bank.add_lot(1, product: "{half} {half}a")
    expect found_by(bank, " {half}  {half}a\n") == [lot]
    for words in [" ", "\u{a0}\n", "{half} {half}aa"] {
      expect bank.warehouse.get("/lots?search={words.percent_encode()}").status() == 400
    }
  })
}
