// Says which names count as the same, and which a mat may not have.
import unicode
import ./drawing
import ./layout { MatSize }
import ./plan { Inventory, Mistake, new_mat, times_listed }

// No two mats' names are two ways to type one name, as P1 and p1 are.
pub spec fn has_distinct_keys(existing: Inventory) -> Bool {
  every a: Text {
    every b: Text {
      if times_listed(existing, a) > 0 and times_listed(existing, b) > 0 {
        a == b or key_of(a) != key_of(b)
      }
    }
  }
}

// A size among a line's names means that the mats after it would be counted as the wrong size.
pub spec fn has_no_size_as_name(existing: Inventory) -> Bool {
  every name: Text {
    if times_listed(existing, name) > 0 {
      every size: MatSize { key_of(name) != size.name }
    }
  }
}

const blank_braille = '\u{2800}'

// Leaves out the characters that don't print, such as a zero-width space that was pasted in.
fn as_seen(name: Str) -> Text {
  var seen = ""
  for c in name.chars {
    if not unicode.is_default_ignorable(c) and c != blank_braille { seen.push_char(c) }
  }

  seen
}

// NFKC turns most wide and narrow forms into their usual characters, but goes further with these.
const overshot_forms = "￣ﾡﾢﾣﾤﾥﾦﾧﾨﾩﾪﾫﾬﾭﾮﾯﾰﾱﾲﾳﾴﾵﾶﾷﾸﾹﾺﾻﾼﾽﾾￂￃￄￅￆￇￊￋￌￍￎￏￒￓￔￕￖￗￚￛￜ".char_list()
const usual_forms = "¯ㄱㄲㄳㄴㄵㄶㄷㄸㄹㄺㄻㄼㄽㄾㄿㅀㅁㅂㅃㅄㅅㅆㅇㅈㅉㅊㅋㅌㅍㅎㅏㅐㅑㅒㅓㅔㅕㅖㅗㅘㅙㅚㅛㅜㅝㅞㅟㅠㅡㅢㅣ".char_list()

// Takes a wide or narrow form, and returns the character that Unicode lists it as a form of.
fn usual_width(form: Char) -> Text {
  if overshot_forms.find(form) is some(at) { "{usual_forms[at]}" } else { unicode.nfkc("{form}") }
}

// Is the same for all the ways to type a name. A Japanese keyboard has two widths of each letter.
// Only those are normalized, since the rest of NFKC would also make ① the same as 1.
pub fn key_of(name: Str) -> Text {
  var plain = ""
  for c in as_seen(name).chars {
    if c is '\u{ff01}'..='\u{ffee}' { plain.add(usual_width(c)) } else { plain.push_char(c) }
  }

  unicode.name_key(plain)
}

// The floor is laid from the drawing, so a name mustn't look like anything else there. Nor may it
// be a size, as in `stock full A1 half h1`.
pub fn check_mat_name(name: Str) {
  key = key_of(name)

  // The key catches every spelling. The name is compared too for the proof that no mat is named
  // `new`, which can't work out what Unicode's tables make of that word.
  if key == new_mat or name == new_mat {
    fail Mistake { message: "an existing mat can't be named {new_mat}" }
  }

  if MatSize.from_name(key) is not none {
    fail Mistake { message: "a mat can't be named {name}, and each size needs its own line" }
  }

  if unicode.display_width(as_seen(name)) == 0 {
    fail Mistake { message: "a mat's name has to be visible" }
  }

  if name.chars.any(c => drawing.is_part_of_room(c)) {
    fail Mistake { message: "mat {name} has a character that rooms are drawn with" }
  }
}
