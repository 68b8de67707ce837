// Staff find a lot by its product or its source, however either was typed.
import keys
import random { Rng }
import unicode
import server/db
import server/scenarios
import server/test_db
import ./scene { FoodBank, fake_keys, found_by, lot_body, with_server }

with scenarios
with Keys, keys.KeyChecks = fake_keys()

// Returns the id of a new lot, which has to be shown as it was spelled.
fn record(bank: FoodBank, product: Str, source: Str = "Hill Farm") -> Int {
  lot = bank.warehouse.post("/lots", lot_body(product, cases: 1, case_grams: 1, source: source))
  expect lot.status() == 201
  expect lot.text_at("product") == product and lot.text_at("source") == source
  lot.int_at("id")
}

test "lots are found by product or source, newest first" {
  with_server(() => {
    bank = FoodBank()
    for product in ["Peanut butter", "100% juice"] { _ = record(bank, product) }
    expect bank.warehouse.get("/lots").text_at("items.0.product") == "100% juice"

    for (search, found) in [("PEANUT", 1), ("hill", 2), ("%25", 1), ("rice", 0)] {
      expect bank.warehouse.get("/lots?search={search}").int_at("items.size") == found
    }
  })
}

test "a search finds a lot whether or not its accent was typed" {
  with_server(() => {
    bank = FoodBank()
    for product in ["Jalapeño peppers", "Jalapeno peppers"] { _ = record(bank, product) }

    for words in ["jalapeno", "jalapeño"] { expect found_by(bank, words) == [2, 1] }
  })
}

// Returns each Latin letter that Unicode splits into a plain letter and marks.
fn accented_letters() -> List<Text> {
  List
    .filled_by(0x20000, code => u32(code))
    .filter_map(code => Char.of(code))
    .filter(letter => unicode.script(letter) == :latin)
    .map(letter => "{letter}")
    .filter(letter => unicode.nfd(letter).char_count() > 1)
}

// Returns the letters as they are, with their marks apart, and with no marks.
fn spellings(letters: [Text]) -> List<Text> {
  plain = letters.map(letter => "{unicode.nfd(letter).char_list()[0]}")
  [letters.join(""), unicode.nfd(letters.join("")), plain.join("")]
}

type Field = product | source

// Records a lot with each name in that field, and expects each name to find all of them.
fn expect_each_finds_all(bank: FoodBank, field: Field, names: [Text]) {
  ids = names.map(name => match field {
    :product => record(bank, product: name, source: "0")
    :source => record(bank, product: "0", source: name)
  })

  for words in names { expect found_by(bank, words) == ids.reversed() }
}

test "each spelling of every accented Latin letter finds the others, in a product or a source" {
  set_time_limit(2m)
  field = each(Field.all)
  letters = accented_letters()
  expect letters.size > 400
  with_server(() => {
    bank = FoodBank()
    for some_letters in letters.chunks(50) {
      expect_each_finds_all(bank, field, spellings(some_letters))
    }
  })
}

test "a search doesn't match a part of a Korean or a Japanese syllable" {
  with_server(() => {
    bank = FoodBank()
    lot = record(bank, "김치 ねぎ")
    for words in ["김", "ねぎ"] { expect found_by(bank, words) == [lot] }
    for words in ["기", "ねき"] { expect found_by(bank, words).is_empty() }
  })
}

test "a search finds a lot despite a curly apostrophe, or a space at its end" {
  (product, words) = each(("Trader Joe’s hummus", "joe's"), ("Peanut butter", "peanut butter "))
  with_server(() => {
    bank = FoodBank()
    lot = record(bank, product)
    expect found_by(bank, words) == [lot]
  })
}

// Lot 1 is the first. Each is a product and its source.
const shelf: [(Str, Str)] = [
  ("Jalapeño peppers", "Cafe Verde"),
  ("Trader Joe’s hummus", "Hill Farm"),
  ("Peanut  butter", "Hill Farm"),
  ("Ready–to–eat 12” pizza", "Hill Farm"),
  ("χυμός", "Hill Farm"),
  ("Trader Joe's salsa", "Bob’s Mill"),
  ("Smørrebrød \u{2212}18", "Hill Farm"),
]

// Each search has to find just these lots of the shelf, and show their products as recorded.
fn expect_found(searches: [(Str, List<Int>)]) {
  with_server(() => {
    bank = FoodBank()
    for (product, source) in shelf { _ = record(bank, product, source) }
    for (words, ids) in searches {
      expect found_by(bank, words) == ids
      found = bank.warehouse.get("/lots?search={words.percent_encode()}")
      for at, id in ids {
        expect found.text_at("items.{at}.product") == shelf[id - 1].0
      }
    }
  })
}

test "a search ignores case, accents, extra white space, and kinds of quote, dash and sigma" {
  expect_found([
    ("jalapeno", [1]),
    ("jalapeno ", [1]),
    ("JALAPEÑO", [1]),
    ("café", [1]),
    ("joe's", [6, 2]),
    ("JOE’S", [6, 2]),
    ("peanut butter", [3]),
    (" peanut butter", [3]),
    ("peanut butter\n", [3]),
    ("peanut\u{a0}butter", [3]),
    (`ready-to-eat 12"`, [4]),
    ("ΧΥΜΟΣ", [5]),
    ("bob's  mill", [6]),
  ])
}

test "a search doesn't skip an apostrophe or a space" {
  expect_found([("joes", []), ("peanutbutter", [])])
}

test "a search doesn't take ø for o, or a minus sign for a hyphen" {
  expect_found([("SMØRREBRØD", [7]), ("smorrebrod", []), ("\u{2212}18", [7]), ("-18", [])])
}

// Each text has the characters that a search takes for one another.
fn lookalikes() -> List<Text> {
  spaces = List
    .filled_by(0x10000, code => u32(code))
    .filter_map(code => Char.of(code))
    .filter(char => char.is_space())
    .map(char => "{char}")
  [spaces.join(""), "'‘’", "\"“”", "-\u{2010}\u{2011}\u{2012}\u{2013}\u{2014}\u{2015}", "σςΣ"]
}

test "each kind of space, quote, dash and sigma finds the others, in a product or a source" {
  set_time_limit(2m)
  field = each(Field.all)
  with_server(() => {
    bank = FoodBank()
    for alike in lookalikes() {
      expect_each_finds_all(bank, field, alike.char_list().map(char => "a{char} b{char}c"))
    }
  })
}

// README.md's rule for what a search compares, where `alike` is `lookalikes()`.
fn plainly(text: Str, alike: [Text]) -> Text {
  var plain = ""
  for char in unicode.lower_simple(unicode.nfd(text)).chars {
    if char is '\u{300}'..='\u{36f}' { continue }
    usual = if char.is_space() {
      ' '
    } else {
      alike.first_where(group => group.contains("{char}"))?.char_list().first() else char
    }

    if usual != ' ' or not plain.ends_with(" ") { plain.push_char(usual) }
  }

  plain
}

// Returns the lots that have the words exactly, but for case and accents.
fn literal_matches(words: Str) -> List<Int> {
  pattern = "%{db.escape_like(words)}%"
  test_db.rows("select id from lot where without_accents(product) ilike without_accents({pattern})")
    .map(row => row[0]?.to_int() else panic("a lot has an id"))
}

// The text isn't blank. It may have SQL's wildcards, and accents that belong to no letter.
fn awkward_text(edit rng: Rng, most: Int) -> Text {
  chars = "aAé\u{301}   \n\u{a0}\u{2003}'’\"”-–σςΣ%_\\".char_list()
  loop {
    var text = ""
    for _ in 0..rng.between(1, most) { text.push_char(chars[rng.below(chars.size)]) }
    if not unicode.trim(text).is_empty() { return text }
  }
}

test "a search finds just the lots that the plain rule does, and every literal match" {
  set_time_limit(2m)
  var rng = random.new(each(1, 2, 3))
  products = List.filled_by(60, _ => awkward_text(edit rng, most: 20))
  searches = List.filled_by(150, _ => awkward_text(edit rng, most: 5))
  alike = lookalikes()
  with_server(() => {
    bank = FoodBank()
    for product in products { _ = record(bank, product, source: product) }

    names = products.map(product => plainly(product, alike))
    for words in searches {
      found = found_by(bank, words)
      wanted = plainly(words, alike)
      expect literal_matches(words).all(id => found.has(id))
      expect found == List
        .filled_by(names.size, at => names.size - at)
        .filter(id => names[id - 1].contains(wanted.trim()))
    }
  })
}

test "extra white space doesn't count toward a search's length, and isn't a search by itself" {
  with_server(() => {
    bank = FoodBank()
    half = "a".repeat(99)
    lot = record(bank, "{half} {half}a")
    expect found_by(bank, " {half}  {half}a\n") == [lot]
    for words in [" ", "  ", "\u{a0}\n", "{half} {half}aa"] {
      expect bank.warehouse.get("/lots?search={words.percent_encode()}").status() == 400
    }
  })
}
