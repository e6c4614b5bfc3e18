import ./drawing

pub const prices = "price full 12000\nprice half 7000\n"
const one_room = "room A\nfloor 0 0 1 1\n"

pub fn complaint(text: Str) -> Text {
  _ = parse(text) catch e { return e.message }
  "accepted"
}

pub fn full_mats(lines: Str) -> List<Text> { parse(prices + one_room + lines).existing.stock.full }

// Whole plans

test "every kind of line is read" {
  inn = parse("""
    # The east wing
    price half 7000
    price full 12000
    stock full A1 A2  # nearly new
    stock half h1
    stock full A3

    room Tea room
      floor 0 0 3 3
      alcove 3 0 1 2
      hearth 1 1 1 1
    """)
  expect inn.prices == BySize { full: 12000, half: 7000 }
  expect inn.existing.stock == BySize { full: ["A1", "A2", "A3"], half: ["h1"] }
  expect inn.rooms == [
    Room {
      name: "Tea room",
      floors: [Rectangle { x: 0, y: 0, width: 3, depth: 3 }],
      alcoves: [Rectangle { x: 3, y: 0, width: 1, depth: 2 }],
      hearths: [Rectangle { x: 1, y: 1, width: 1, depth: 1 }],
    },
  ]
}

test "a wrong line is refused with its number" {
  expect complaint("\nharth 1 1 1 1")
    == "line 2: expected price, stock, room, own, floor, alcove or hearth, and not harth"
  expect complaint("price 5") == "line 1: expected a size and a price, as in: price full 12000"
  expect complaint("price big 5") == "line 1: a mat is full or half, and not big"
  expect complaint("price full -1")
    == "line 1: expected a whole number from 0 to 4,294,967,295, and not -1"
  expect complaint(prices + "price full 1") == "line 3: a full mat already has a price"
  expect complaint("stock full") == "line 1: expected a size and names, as in: stock full A1 A2"
  expect complaint("stock full new") == "line 1: an existing mat can't be named new"
  expect complaint("room") == "line 1: a room needs a name"
  expect complaint("room A\nroom A") == "line 2: room A is listed twice"
  expect complaint("room \u{1b}[2J") == "line 1: the line has a control character"
  expect complaint("floor 0 0 1 1") == "line 1: a room has to come before its floor"
  expect complaint("room A\nfloor 3 3") == "line 2: expected four numbers: X Y WIDTH DEPTH"
  expect complaint("room A\nfloor 0 0 0 3")
    == "line 2: expected a whole number from 1 to 2,147,483,647, and not 0"
}

test "a plan needs both prices, a room, and a floor in each room" {
  expect complaint("") == "there's no price for a full mat"
  expect complaint("price full 1") == "there's no price for a half mat"
  expect complaint(prices) == "there are no rooms"
  expect complaint(prices + "room A\nhearth 0 0 1 1") == "room A has no floor"
}

table Word | text: Str {
  price    | "price"
  stock    | "stock"
  room     | "room"
  own      | "own"
  floor    | "floor"
  hearth   | "hearth"
  full     | "full"
  one      | "1"
  huge     | "99999999999999999999"
  comment  | "#"
  newline  | "\n"
}

test "any jumble of words is read or refused, without a panic" (words: List<Word>) {
  _ = complaint(words.map(word => word.text).join(" "))
}

// Line ends

test "a byte-order mark, CR LF, tabs and Japanese spaces are understood" {
  inn = parse("\u{feff}price full 1\r\nprice\thalf 1\r\nroom\u{3000}松の間\r\nfloor 0 0 1 1\r\n")
  expect inn.rooms[0].name == "松の間"
}

test "a line break that isn't LF can't hide a hearth, or turn words into mats" {
  problem = "has a line break in it that isn't LF or CR LF"
  expect complaint(prices + "room A\nfloor 0 0 3 3  # by the fire\rhearth 1 1 1 1")
    == "line 4: the line {problem}"
  expect complaint(prices + "stock full A1\u{2028}stock half h1\nroom A\nfloor 0 0 3 3")
    == "line 3: the line {problem}"
}

// All that Unicode says has to end a line.
table Break | text: Str {
  lf        | "\n"
  cr_lf     | "\r\n"
  cr        | "\r"
  vertical  | "\u{b}"
  form_feed | "\u{c}"
  next_line | "\u{85}"
  line      | "\u{2028}"
  paragraph | "\u{2029}"
}

// A line of a plan, and what comes after it.
data Written { which: u8, has_comment: Bool, stray: Break?, end: Break }

test "a plan means what its lines look like, or is refused" (lines: List<Written>) {
  var written = prices + "room A\nfloor 0 0 9 9\n"
  var as_it_looks = copy written
  for i, line in lines {
    kinds: List<Text> = ["stock full F{i}", "hearth 1 1 1 1", "room R{i}\nfloor 0 0 2 2", ""]
    words = kinds[line.which % 4] + if line.has_comment { " # note" } else { "" }
    written.add("{words}{line.stray?.text else ""}{line.end.text}")
    as_it_looks.add("{words}\n")
  }

  if complaint(written) == "accepted" {
    expect parse(written) == parse(as_it_looks)
  } else {
    expect lines.any(line => line.end is not :lf | :cr_lf)
  }
}

// Stock lines

// What the owner may type between two names, or at either end of them.
pub table Gap     | text: Str {
  space           | " "
  spaces          | "   "
  tab             | "\t"
  wide            | "\u{3000}"
  no_break        | "\u{a0}"
  comma           | ","
  wide_comma      | "，"
  japanese        | "、"
  narrow_japanese | "､"
  comma_first     | ", "
  several         | " ,，\u{3000}、､ "
}

// What the owner may type after the last name.
table Note  | text: Str {
  nothing   | ""
  blank     | " "
  empty     | " #"
  words     | " # from the shed"
  like_line | "\t#\u{3000}stock half Z1 Z2"
  marked    | " # row#2 ＃ Z3"
  wide      | "\u{3000}＃\u{3000}物置 から"
  wide_only | " ＃"
  wide_then | " ＃ row＃2 # Z3"
}

// Each makes a name when a number is put after it.
table Stem | text: Str {
  letter   | "A"
  range    | "A1-A"
  joined   | "A1;A"
  counted  | "12枚"
  keyword  | "stock"
  long     | "from-the-annex-behind-the-outdoor-bath-on-the-north-side-second-floor-"
}

type Many = Int where 1 <= it <= 600

// A stock line. Its gaps are used in turn.
data Listing {
  size: MatSize,
  count: Many,
  stem: Stem,
  gaps: [Gap; 3],
  ends: (Gap?, Gap?),
  note: Note,
}

// Types out the lines, and expects to read back just the names that went into them.
fn expect_read_as_listed(listings: [Listing]) {
  var text = copy prices
  var listed: Stock = BySize { full: [], half: [] }
  for listing in listings {
    text.add("stock {listing.size.name} {listing.ends.0?.text else ""}")
    for i in 0..listing.count {
      // The numbers count down, so that sorting the names would show.
      name = "{listing.stem.text}{9_999 - listed.full.size - listed.half.size}"
      listed.of(listing.size).push(name)
      if i > 0 { text.add(listing.gaps[i % 3].text) }
      text.add(name)
    }

    text.add("{listing.ends.1?.text else ""}{listing.note.text}\n")
  }

  expect parse(text + one_room).existing.stock == listed
}

test "a plan's mats are just those that were listed, in order" (listings: List<Listing>) {
  expect_read_as_listed(listings.first_items(6))
}

test "no mat is lost or invented on the longest lines, or among many lines" {
  (lines, count) = each((2, 600), (600, 2))
  (gap, stem) = (each(Gap.all), each(Stem.letter, Stem.long))
  expect_read_as_listed(List.filled_by(lines, i => Listing {
    size: MatSize.all[i % 2],
    count,
    stem,
    gaps: [gap; 3],
    ends: (none, none),
    note: Note.all[i % Note.all.size],
  }))
}

test "a comma neither joins mats nor hides one that's listed twice" {
  expect complaint("stock full A1, A2\nstock full A1") == "line 2: mat A1 is listed twice"
  expect full_mats(each("stock full A1,A2,A3", "stock full A1、A2、A3")) == ["A1", "A2", "A3"]
}

// Up to here are the scripts in everyday use, and the wide and narrow forms.
const last_code = 0xffff

pub fn separates_names(c: Char) -> Bool { c.is_space() or ",，、､".chars.has(c) }

pub fn is_refused_in_name(c: Char) -> Bool {
  c is '#' | '＃' or c.is_unsafe_to_print() or drawing.is_part_of_room(c)
}

test "only blanks and commas separate names, and any other word is one as written" {
  for code in 0..=last_code {
    c = Char.of(u32(code)) else continue
    if is_refused_in_name(c) { continue }
    expected: List<Text> = if separates_names(c) { ["A", "B"] } else { ["A{c}B"] }
    expect full_mats("stock full A{c}B") == expected
  }
}

test "commas are no mats, and separate nothing but a stock line's names" {
  comma = each(",", "，", "、", "､")
  expect complaint("stock full {comma} {comma}{comma}")
    == "line 1: expected a size and names, as in: stock full A1 A2"
  expect complaint("stock full{comma} A1") == "line 1: a mat is full or half, and not full{comma}"
  expect complaint("price full 12{comma}000")
    == "line 1: expected a whole number from 0 to 4,294,967,295, and not 12{comma}000"
  expect complaint("room A\nfloor 0{comma}0 1 1")
    == "line 2: expected four numbers: X Y WIDTH DEPTH"
  expect parse(prices + "room Passage{comma} east\nfloor 0 0 1 1").rooms[0].name
    == "Passage{comma} east"
}

// Numbers that may be meant as counts

fn like_a_count(name: Str) -> Text {
  "{name} looks like a count, but each mat needs its own name, as in: stock full A1 A2"
}

test "a number of mats isn't taken for one mat" {
  expect complaint("stock full 12") == "line 1: {like_a_count("12")}"
  expect full_mats("stock full 11 12") == ["11", "12"]
}

const digits = "0123456789０１２３４５６７８９"

type Digit = Int where 0 <= it < 20  // A position in digits.

// However many digits there are, since a count needn't fit in an Int.
data Number { first: Digit, rest: List<Digit> }

fn Number.text(self) -> Text {
  ([@first] + @rest).map(digit => "{digits.char_list()[digit]}").join("")
}

test "a number is refused just when it's a line's only name" (
  number: Number,
  size: MatSize,
  ends: (Gap, Gap),
  note: Note,
) {
  name = number.text()
  start = "stock half h1\nstock {size.name} {ends.0.text}{name}{ends.1.text}"
  expect complaint(start + note.text) == "line 2: {like_a_count(name)}"

  other = each("{name}0", "A1")
  stock = parse("{prices}{one_room}{start}{other}{note.text}").existing.stock
  expect stock.of(size).last_items(2) == [name, other]
}

test "a lone name with anything but the digits 0 to 9 is one mat" {
  expect complaint("stock full {"9".repeat(30)}") == "line 1: {like_a_count("9".repeat(30))}"
  for code in 0..=last_code {
    c = Char.of(u32(code)) else continue
    if is_refused_in_name(c) or separates_names(c) { continue }
    if digits.chars.has(c) {
      expect complaint("stock full {c}1") == "line 1: {like_a_count("{c}1")}"
    } else {
      expect full_mats("stock full {c}1") == ["{c}1"]
      expect full_mats("stock full 1{c}") == ["1{c}"]
    }
  }
}

// Own lines

test "an own line's mats belong to the last room, and a stock line's to none" {
  inn = parse(
    prices + """
      room Pine
      own half h1
      stock full S1
      floor 0 0 1 1
      own full P1 P2
      room Hall
      floor 0 0 1 1
      room Plum
      own full U2
      floor 0 0 1 1
      own full U1
      """
  )
  expect inn.existing.stock == BySize { full: ["S1"], half: [] }
  expect inn.existing.own.map(own => own.full) == [["P1", "P2"], [], ["U2", "U1"]]
  expect inn.existing.own.map(own => own.half) == [["h1"], [], []]
}

test "an own line needs a room before it" {
  expect complaint("{each("own full P1 P2", "own full 6", "own")}\n{one_room}")
    == "line 1: a room has to come before its own mats"
}

const pieces: List<Text> = [
  " ",
  "\u{3000}",
  " A1",
  "ａ１",
  "h",
  "12",
  "１２",
  ",",
  "、",
  "#",
  "＃",
  " # ",
  "New",
  "\u{200b}",
  "│",
  "\r",
  "\u{1b}",
]

test "an own line is read, or refused, just as a stock line is" (keys: List<u8>) {
  rest = each(" full ", " half ", " big ", "")
    + keys.first_items(6).map(key => pieces[Int(key) % pieces.size]).join("")
  (as_stock, as_own) = ("{prices}{one_room}stock {rest}", "{prices}{one_room}own {rest}")
  expect complaint(as_own) == complaint(as_stock).replace("as in: stock", "as in: own")
  if complaint(as_own) == "accepted" {
    expect parse(as_own).existing == Inventory { own: [parse(as_stock).existing.stock] }
  }
}

// Comments

test "a note after a wide ＃ isn't counted as mats" {
  expect full_mats("stock full A1 ＃ from the shed") == ["A1"]
}

test "a comment on any line changes nothing, whichever its mark" (note: Text) {
  lines =
    (prices + "\nstock full A1\nroom A\nfloor 0 0 3 3\nalcove 0 0 1 1\nhearth 1 1 1 1").lines()
  (at, mark) = (each(0..lines.size), each("#", "＃"))
  free_text = unicode.words(note).join(" ")
  var noted = ""
  for i, line in lines {
    noted.add(if i == at { "{line} {mark} {free_text}\n" } else { "{line}\n" })
  }

  expect parse(noted) == parse(lines.join("\n"))
}

const touching = "a comment's mark needs a blank on each side, and can't be part of a name"

test "a mark inside a name doesn't cut it short" {
  expect complaint("stock full Tea#1 Tea#2 Tea#3") == "line 1: {touching}"
  expect complaint("room Room #3") == "line 1: {touching}"
}

test "on a line with names, the comment's mark has to stand alone, and elsewhere it needn't" {
  set_apart: List<Text> = [" ", "\t", "\u{3000}", "\u{a0}"]
  line = each(
    "stock full A1 A2",
    "  room 松の間",
    "price half 1",
    "floor 0 0 2 2",
    "alcove 0 0 1 1",
    "hearth 0 0 1 1",
    "",
  )
  has_names = line.starts_with("stock") or line.starts_with("  room")
  (start, end) = (
    "price full 1\n{one_room}",
    "\nfloor 0 0 1 1" + if line.starts_with("price") { "" } else { "\nprice half 1" },
  )
  for mark in ["#", "＃"] {
    for before in set_apart + [""] {
      for after in set_apart + ["", "3", "#", "＃", ",", "、", "\u{200b}"] {
        // A later mark is free text, so it neither spoils the first nor makes up for it.
        for rest in ["", " x#y", " # y"] {
          text = "{start}{line}{before}{mark}{after}{rest}{end}"
          stands_alone = set_apart.has(before) and (after == "" or set_apart.has(after))
          if has_names and not stands_alone {
            expect complaint(text) == "line 4: {touching}"
          } else {
            expect parse(text) == parse("{start}{line}{end}")
          }
        }
      }
    }
  }
}

test "a comma or a keyword doesn't set a mark apart" {
  expect complaint(
    each("stock full A1,# x", "stock full A1、＃", "stock full#", "room# A", "room #3")
  ) == "line 1: {touching}"
}
