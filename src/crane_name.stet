// A crane's name, and which names count as the same.
import unicode

pub type CraneName = Text
  where it.size <= 200 and not unicode.trim(it).is_empty(), "must be 1 to 200 bytes, and not blank"

const blank_braille: Char = '\u{2800}'
const dot_above: Char = '\u{307}'

// What a reader sees of a name, which is how two are compared. Pasted text often has no-break
// spaces, or characters that don't show at all.
pub fn as_seen(name: Str) -> Text {
  var shown = ""
  for c in name.chars {
    is_unseen = unicode.is_default_ignorable(c) or unicode.category(c) is :control
    if c.is_space() or not is_unseen {
      shown.push_char(if c == blank_braille { ' ' } else { c })
    }
  }

  with_one_i(unicode.name_key(unicode.words(shown).join(" ")))
}

// Turkish pairs I with ı, and İ with i, so the four count as one letter. In a key, İ has become an
// i and a dot, which may have other accents between them.
fn with_one_i(key: Str) -> Text {
  var merged = "", is_on_i = false
  for c in unicode.nfd(key).chars {
    if unicode.category(c) is not :nonspacing_mark { is_on_i = c is 'i' | 'ı' }
    if not (is_on_i and c == dot_above) {
      merged.push_char(if c == 'ı' { 'i' } else { c })
    }
  }

  merged
}
