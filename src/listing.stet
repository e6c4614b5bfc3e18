// Says which mats the lines of a plan list. The parser is proved to read just those.
part of parser

// The existing mats are just those that these lines list, in the order and the rooms that they do.
spec fn is_listed_by(existing: Inventory, lines: [Str]) -> Bool {
  existing.own.size == lines.count(line => starts_room(line)) and every size: MatSize {
    existing.stock.of(size) == stock_in(lines, size)
      and every i, own in existing.own { own.of(size) == own_in(lines, i, size) }
  }
}

spec fn words_on(line: Str) -> [Text] {
  if line.size > Size.max_items() { return [] }  // Only a proof can have a text that long.
  unicode.words(before_comment(line))
}

// The mats of one size that a stock or own line lists, in the order that they're written.
spec fn listed_on(line: Str, keyword: Str, size: MatSize) -> [Text] {
  opaque
  words = words_on(line)
  if words.size < 2 or words[0] != keyword or words[1] != size.name { return [] }
  words[2..].flat_map(word => names_in(word))
}

spec fn starts_room(line: Str) -> Bool {
  opaque
  words_on(line).size > 0 and words_on(line)[0] == "room"
}

spec fn stock_in(lines: [Str], size: MatSize) -> [Text] {
  lines.flat_map(line => listed_on(line, "stock", size))
}

// The mats on the own lines that come after this room's line, and before the next room's.
spec fn own_in(lines: [Str], room: Int, size: MatSize) -> [Text] {
  claim if room >= lines.count(each => starts_room(each)) { result.size == 0 }

  line = lines.last() else return []
  before = lines[..lines.size - 1]
  is_in_room = before.count(each => starts_room(each)) == room + 1
  own_in(before, room, size) + if is_in_room { listed_on(line, "own", size) } else { [] }
}

// `after` has the rooms and mats of `before`, and then those of this line.
spec fn follows(before: Inventory, after: Inventory, line: Str) -> Bool {
  after.own.size == before.own.size + Int(starts_room(line)) and every size: MatSize {
    after.stock.of(size) == before.stock.of(size) + listed_on(line, "stock", size)
      and (if starts_room(line) { after.own[before.own.size].of(size).is_empty() })
      and every i, own in before.own {
        after.own[i].of(size)
          == own.of(size) + if i == before.own.size - 1 { listed_on(line, "own", size) } else { [] }
      }
  }
}

// `after` has the mats of `before`, then `names` where such a line puts them, and no others.
spec fn gains(
  before: Inventory,
  after: Inventory,
  keyword: Keyword,
  size: MatSize,
  names: [Text],
) -> Bool {
  after.own.size == before.own.size and every each: MatSize {
    added = if each == size { names } else { [] }
    after.stock.of(each) == before.stock.of(each) + (if keyword == :stock { added } else { [] })
      and every i, own in before.own {
        after.own[i].of(each)
          == own.of(each) + if keyword == :own and i == before.own.size - 1 { added } else { [] }
      }
  }
}
