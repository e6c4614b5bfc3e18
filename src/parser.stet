// Reads the owner's plan from its text, a line at a time.
part listing

import unicode
import ./layout { MatSize }
import ./names { check_mat_name, has_distinct_keys, has_no_size_as_name, key_of }
import ./plan {
  BySize, Inventory, Mistake, Plan, Rectangle, Room, Stock, Yen, has_distinct_names, times_listed,
}

// The part of a plan that's been read so far.
type Draft {
  prices: BySize<Yen?> = BySize { full: none, half: none },
  existing: Inventory = Inventory {},
  rooms: List<Room> = [],
  mat_names: Set<Text> = Set(),
  room_names: Set<Text> = Set(),
}
  claim has_distinct_names(@existing) and @existing.own.size == @rooms.size
  claim has_distinct_keys(@existing)
  claim has_no_size_as_name(@existing)
  claim every name: Text {
    if times_listed(@existing, name) > 0 { @mat_names.has(key_of(name)) }
  }

fn mistake(take message: Text) -> Mistake { Mistake { message } }

fn parse_size(word: Str) -> MatSize {
  MatSize.from_name(word) else fail mistake("a mat is full or half, and not {word}")
}

fn parse_number(word: Str, low: Int, high: Int) -> Int {
  claim if succeeds { low <= result <= high }

  if word.to_int() is some(number) and low <= number <= high { return number }
  fail mistake("expected a whole number from {low} to {high.with_commas()}, and not {word}")
}

fn parse_rectangle(words: [Str]) -> Rectangle {
  [x, y, width, depth] = words else fail mistake("expected four numbers: X Y WIDTH DEPTH")
  Rectangle {
    x: parse_number(x, 0, layout.max_measure),
    y: parse_number(y, 0, layout.max_measure),
    width: parse_number(width, 1, layout.max_measure),
    depth: parse_number(depth, 1, layout.max_measure),
  }
}

fn Draft.set_price(edit self, words: [Str]) {
  [size, amount] = words else fail mistake("expected a size and a price, as in: price full 12000")
  edit price = @prices.of(parse_size(size))
  if price is not none { fail mistake("a {size} mat already has a price") }
  price = u32(parse_number(amount, 0, u32.max_value()))
}

// What a line of mats starts with.
type Keyword = stock | own

// An own line's mats go to the last room so far.
fn list_for(existing: Inventory, keyword: Keyword) -> edit Stock {
  match keyword {
    :stock => existing.stock
    :own => existing.own[existing.own.size - 1]
  }
}

// A mat that was listed twice could be reused twice, so each needs a name of its own.
fn Draft.add_mat(edit self, keyword: Keyword, size: MatSize, name: Str) {
  proved require keyword == :stock or not @rooms.is_empty()
  claim if succeeds { gains(old @existing, @existing, keyword, size, [name]) }

  check_mat_name(name)
  if not @mat_names.add(key_of(name)) { fail mistake("mat {name} is listed twice") }
  prove times_listed(@existing, name) == 0
  list_for(edit @existing, keyword).of(size).push(name)
}

// Commas separate names as blanks do, so a word may hold several, or none.
fn names_in(word: Str) -> List<Str> {
  claim never panics

  unicode.split_where(word, c => c is ',' | '，' | '、' | '､').filter(name => not name.is_empty())
}

fn is_all_digits(name: Str) -> Bool { name.chars.all(c => c is '0'..='9' | '０'..='９') }

fn Draft.add_mats(edit self, keyword: Keyword, words: [Str]) {
  proved require keyword == :stock or not @rooms.is_empty()
  claim if succeeds {
    words.size >= 2
      and MatSize.from_name(words[0]) is some(size)
      and gains(
        old @existing,
        @existing,
        keyword,
        size,
        words[1..].flat_map(word => names_in(word)),
      )
  }

  example = "{keyword.name} full A1 A2"
  names: List<Str> = if words.is_empty() { [] } else { words[1..].flat_map(word => names_in(word)) }
  if names.is_empty() { fail mistake("expected a size and names, as in: {example}") }

  size = parse_size(words[0])
  if names.size == 1 and is_all_digits(names[0]) {
    fail mistake("{names[0]} looks like a count, but each mat needs its own name, as in: {example}")
  }

  for at, name in names {
    invariant gains(old @existing, @existing, keyword, size, names[..at])

    @add_mat(keyword, size, name)
  }
}

fn Draft.add_room(edit self, words: [Str]) {
  if words.is_empty() { fail mistake("a room needs a name") }
  name = words.join(" ")
  if not @room_names.add(key_of(name)) { fail mistake("room {name} is listed twice") }
  @rooms.push(Room { name })
  @existing.own.push(BySize { full: [], half: [] })
}

fn is_line_break(c: Char) -> Bool { c is '\n'..='\r' | '\u{85}' | '\u{2028}' | '\u{2029}' }

// A Japanese keyboard types the wide mark.
fn before_comment(line: Str) -> Str {
  claim never panics
  claim not result.contains("#") and not result.contains("＃")
  claim result == line or line.starts_with(result + "#") or line.starts_with(result + "＃")

  line.cut('#').0.cut_text("＃").0
}

// A mark that touches a word may be meant as part of a name, as in Tea#1 or Room #3.
fn check_mark_stands_alone(line: Str) {
  chars = line.char_list()
  at = before_comment(line).char_count()
  if at == chars.size { return }

  has_blank_before = at > 0 and chars[at - 1].is_space()
  has_blank_after = at + 1 == chars.size or chars[at + 1].is_space()
  if not (has_blank_before and has_blank_after) {
    fail mistake("a comment's mark needs a blank on each side, and can't be part of a name")
  }
}

fn Draft.add_line(edit self, line: Str) {
  claim if succeeds { follows(old @existing, @existing, line) }

  // Editors disagree on whether these end a line, so what follows one may or may not be a comment.
  if unicode.trim(line).chars.any(c => is_line_break(c)) {
    fail mistake("the line has a line break in it that isn't LF or CR LF")
  }

  words = unicode.words(before_comment(line))
  keyword = words.first() else return
  if words.any(word => word.chars.any(c => c.is_unsafe_to_print())) {
    fail mistake("the line has a control character")
  }

  if keyword is "stock" | "own" | "room" { check_mark_stands_alone(line) }

  match keyword {
    "price" => @set_price(words[1..])
    "stock" => @add_mats(:stock, words[1..])
    "own" => {
      if @rooms.is_empty() { fail mistake("a room has to come before its own mats") }
      @add_mats(:own, words[1..])
    }
    "room" => @add_room(words[1..])
    "floor" | "alcove" | "hearth" => {
      edit room = @rooms.last() else fail mistake("a room has to come before its {keyword}")
      edit rectangles = match keyword {
        "floor" => room.floors
        "alcove" => room.alcoves
        else => room.hearths
      }

      rectangles.push(parse_rectangle(words[1..]))
    }
    else =>
      fail mistake("expected price, stock, room, own, floor, alcove or hearth, and not {keyword}")
  }
}

fn Draft.finish(take self) -> Plan {
  full = @prices.full else fail mistake("there's no price for a full mat")
  half = @prices.half else fail mistake("there's no price for a half mat")
  if @rooms.is_empty() { fail mistake("there are no rooms") }
  if @rooms.first_where(room => room.floors.is_empty()) is some(room) {
    fail mistake("room {room.name} has no floor")
  }

  Plan { prices: BySize { full, half }, existing: @existing, rooms: @rooms }
}

pub fn parse(text: Str) -> Plan {
  claim if succeeds {
    has_distinct_names(result.existing) and has_distinct_keys(result.existing)
  }

  claim if succeeds {
    is_listed_by(result.existing, text.trim_prefix("\u{feff}").lines())
  }

  claim if succeeds { has_no_size_as_name(result.existing) }
  claim if succeeds { result.existing.own.size == result.rooms.size }

  lines = text.trim_prefix("\u{feff}").lines()
  var draft = Draft {}
  for index, line in lines {
    invariant is_listed_by(draft.existing, lines[..index])

    draft.add_line(line) catch e { fail mistake("line {index + 1}: {e.message}") }
  }

  draft.finish()
}
