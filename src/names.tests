// These try the rules on names through the parser, as the owner meets them.
import ./parser { Gap, complaint, full_mats, is_refused_in_name, parse, prices, separates_names }

// Which names are the same

test "a mat can't be listed twice" {
  expect complaint("stock full A1 A1") == "line 1: mat A1 is listed twice"
  expect complaint("stock full A1\nstock half a1") == "line 2: mat a1 is listed twice"
}

test "names have to differ across all the own and stock lines" {
  (first, second) = (each("stock full", "own full"), each("stock half", "own full", "own half"))
  between = each("", "room B")
  expect complaint("room A\n{first} P2\n{between}\n{second} ｐ２")
    == "line 4: mat ｐ２ is listed twice"
}

test "one name can't be counted twice by typing it another way" {
  expect complaint("stock full A1 Ａ１") == "line 1: mat Ａ１ is listed twice"
  expect complaint("stock full A1 A1\u{2800}") == "line 1: mat A1\u{2800} is listed twice"
  expect complaint("stock full \u{2800}") == "line 1: a mat's name has to be visible"
  expect complaint("stock full {each("New", "ｎｅｗ")}")
    == "line 1: an existing mat can't be named new"
  expect complaint("room A\nroom A\u{200b}") == "line 2: room A\u{200b} is listed twice"
}

// Each row has the ways to type one character, and no two rows could be mistaken for each other.
const spellings: List<List<Text>> = [
  ["n", "N", "ｎ", "Ｎ"],
  ["e", "E", "ｅ", "Ｅ"],
  ["w", "W", "ｗ", "Ｗ"],
  ["é", "É", "e\u{301}", "Ｅ\u{301}"],
  ["1", "１"],
  ["①"],
  ["-", "－"],
  ["カ", "ｶ"],
  ["ガ", "カ\u{3099}", "ｶﾞ"],
  ["葛", "葛\u{e0100}"],
]

const blanks: List<Text> = [
  "",
  "\u{200b}",
  "\u{ad}",
  "\u{feff}",
  "\u{3164}",
  "\u{ffa0}",
  "\u{2800}",
]

data Keystroke { spelling: u8, blank: u8 }
data Typing { keys: [Keystroke; 3] }

// `rows` are positions in spellings.
fn Typing.of(self, rows: [Int]) -> Text {
  var name = ""
  for i, row in rows {
    name.add(spellings[row][Int(@keys[i].spelling) % spellings[row].size])
    name.add(blanks[Int(@keys[i].blank) % blanks.size])
  }

  name
}

test "names clash just when they have the same characters" (first: Typing, second: Typing) {
  (last, other_last) = (each(0..spellings.size), each(0..spellings.size))
  (name, other) = (first.of([1, last]), second.of([1, other_last]))
  for lines in ["stock full {name}\nstock half {other}", "room {name}\nroom {other}"] {
    expect complaint(lines).ends_with("is listed twice") == (last == other_last)
  }

  expect (complaint("stock full {first.of([0, 1, last])}")
      == "line 1: an existing mat can't be named new")
    == (last == 2)
}

test "names that differ only by case are one mat, whatever their sizes and wherever they are" {
  kinds = ["stock full", "stock half", "own full", "own half"]
  (first, second) = (kinds[each(0..4)], kinds[each(0..4)])
  (between, end) = (each("", "room B"), each("", "own full B1"))
  for name in ["p1", "P1", "ｐ1", "p1\u{200b}"] {
    expect complaint("room A\n{first} P1\n{between}\n{second} {name}\n{end}")
      == "line 4: mat {name} is listed twice"
  }
}

// In Turkish alone, I is the capital of this letter. Elsewhere it belongs to i.
const dotless_i = 'ı'

test "names that differ only by case are one mat in every alphabet" {
  for code in 0..=0x1ffff {
    c = Char.of(u32(code)) else continue
    name = "1{c}"
    for other in [unicode.upper(name), unicode.lower(name)] {
      if other == name or c == dotless_i { continue }
      expect complaint("stock full {name}\nstock half {other}")
        == "line 2: mat {other} is listed twice"
    }
  }
}

// Unicode's wide and narrow forms after those of ASCII, each followed by the character that it's a
// form of. They're from the <wide> and <narrow> entries in UnicodeData.txt.
const other_widths: List<Text> = [
  "｟⦅ ｠⦆ ｡。 ｢「 ｣」 ､、 ･・ ｦヲ ｧァ ｨィ ｩゥ ｪェ ｫォ ｬャ",
  "ｭュ ｮョ ｯッ ｰー ｱア ｲイ ｳウ ｴエ ｵオ ｶカ ｷキ ｸク ｹケ ｺコ",
  "ｻサ ｼシ ｽス ｾセ ｿソ ﾀタ ﾁチ ﾂツ ﾃテ ﾄト ﾅナ ﾆニ ﾇヌ ﾈネ",
  "ﾉノ ﾊハ ﾋヒ ﾌフ ﾍヘ ﾎホ ﾏマ ﾐミ ﾑム ﾒメ ﾓモ ﾔヤ ﾕユ ﾖヨ",
  "ﾗラ ﾘリ ﾙル ﾚレ ﾛロ ﾜワ ﾝン ﾞ\u{3099} ﾟ\u{309a} \u{ffa0}\u{3164} ﾡㄱ ﾢㄲ ﾣㄳ ﾤㄴ",
  "ﾥㄵ ﾦㄶ ﾧㄷ ﾨㄸ ﾩㄹ ﾪㄺ ﾫㄻ ﾬㄼ ﾭㄽ ﾮㄾ ﾯㄿ ﾰㅀ ﾱㅁ ﾲㅂ",
  "ﾳㅃ ﾴㅄ ﾵㅅ ﾶㅆ ﾷㅇ ﾸㅈ ﾹㅉ ﾺㅊ ﾻㅋ ﾼㅌ ﾽㅍ ﾾㅎ ￂㅏ ￃㅐ",
  "ￄㅑ ￅㅒ ￆㅓ ￇㅔ ￊㅕ ￋㅖ ￌㅗ ￍㅘ ￎㅙ ￏㅚ ￒㅛ ￓㅜ ￔㅝ ￕㅞ",
  "ￖㅟ ￗㅠ ￚㅡ ￛㅢ ￜㅣ ￠¢ ￡£ ￢¬ ￣¯ ￤¦ ￥¥ ￦₩ ￨│ ￩←",
  "￪↑ ￫→ ￬↓ ￭■ ￮○",
]

// Maps each form to its usual character. The Japanese space is left out, since it's a blank.
fn usual_widths() -> Map<Char, Char> {
  var usual = Map<Char, Char>()
  for at in 0..94 {
    usual[Char.of(u32(0xff01 + at)) else panic("it's a wide form")] = Char(u8(0x21 + at))
  }

  for pair in other_widths.join(" ").words() { usual[pair.char_list()[0]] = pair.char_list()[1] }
  usual
}

test "names that differ only by width are one mat, or one room" {
  expect usual_widths().size == 225
  is_form_first = each(true, false)
  for form, usual in usual_widths() {
    if usual == '#' { continue }
    (a, b) = if is_form_first { ("A{form}", "a{usual}") } else { ("{usual}A", "{form}A") }
    expect complaint("room {a}\nroom {b}") == "line 2: room {b} is listed twice"
    if separates_names(usual) or is_refused_in_name(usual) { continue }
    expect complaint("room A\nstock full {a}\nown half {b}") == "line 3: mat {b} is listed twice"
  }
}

// NFKC pairs far more than widths, such as ① with 1, and ㄱ with the ᄀ that starts a syllable.
test "a name is two mats with any other lookalike that Unicode lists" {
  widths = usual_widths()
  for code in 0..=0x1ffff {
    c = Char.of(u32(code)) else continue
    (usual, lookalike) = (widths.get(c) else c, unicode.nfkc("{c}"))
    if unicode.name_key("A{lookalike}A") == unicode.name_key("A{usual}A") { continue }
    if unicode.is_default_ignorable(c) or c.is_space() { continue }
    expect key_of("A{c}A") != key_of("A{lookalike}A")
  }

  expect full_mats("stock full ｶﾞ1 カ゛1 ① 1 ﾡￂ 가").size == 6
}

test "names that can be told apart are kept as they're written" {
  inn = parse(prices + "stock full e e\u{301} X new2 a|b ルー一\nroom A\nfloor 0 0 1 1")
  expect inn.existing.stock.full == ["e", "e\u{301}", "X", "new2", "a|b", "ルー一"]
}

// Which names a mat may not have

test "a mat's name can't look like another, or like part of the drawing" {
  expect complaint("stock full A1 A1\u{200b}") == "line 1: mat A1\u{200b} is listed twice"
  expect complaint("stock full ne\u{ad}w") == "line 1: an existing mat can't be named new"
  expect complaint("stock half {each("\u{200b}", "\u{301}", "\u{3164}")}")
    == "line 1: a mat's name has to be visible"

  name = each("a│b", "─", "▓▓▓▓▓", "░")
  expect complaint("stock full {name}")
    == "line 1: mat {name} has a character that rooms are drawn with"
}

// Types each letter in either case and either width, with something invisible after it.
fn typed_as(word: Str, keys: [Keystroke]) -> Text {
  var text = ""
  for i, letter in word.char_list() {
    // From a to A, to the wide a and to the wide A.
    shift = [0, -0x20, 0xfee0, 0xfec0][Int(keys[i].spelling) % 4]
    text.push_char(Char.of(u32(Int(letter) + shift)) else panic("each is a letter"))
    text.add(blanks[Int(keys[i].blank) % blanks.size])
  }

  text
}

test "a size is no mat's name, however it's typed and wherever it is on the line" (
  keys: [Keystroke; 4],
  sizes: (MatSize, MatSize),
  gap: Gap,
) {
  name = typed_as(sizes.1.name, keys)
  start = "{prices}room {name}\nfloor 0 0 1 1\n{each("stock", "own")} {sizes.0.name} "
  (before, after) = (each("", "A1{gap.text}"), each("", "{gap.text}h1"))
  expect complaint("{start}{before}{name}{after}")
    == "line 5: a mat can't be named {name}, and each size needs its own line"
  expect complaint("{start}{before}{name}1 x{name}{after} # {name}") == "accepted"
}
