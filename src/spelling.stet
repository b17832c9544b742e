// How applicants' names are compared and printed. They're always saved as they were given.
import unicode

const dot_above: Char = '\u{307}'

// Two names are one person's if they have the same key, and a name is blank if its key is empty.
pub fn key(name: Str) -> Text {
  var plain = ""
  for char in name.chars {
    if is_invisible(char) { continue }
    if is_width_variant(char) { plain.add(unicode.nfkd("{char}")) } else { plain.push_char(char) }
  }

  with_plain_i(unicode.name_key(unicode.words(plain).join(" ")))
}

// Turkish pairs I with ı and İ with i, where other languages pair I with i, so all four are one
// letter. In lower case, İ is an i with a second dot, which comes after any accents below it.
fn with_plain_i(take name_key: Text) -> Text {
  if not name_key.chars.any(char => char == 'ı' or char == dot_above) { return name_key }

  var plain = "", is_on_i = false
  for char in unicode.nfd(name_key).replace("ı", "i").chars {
    if is_on_i and char == dot_above { continue }
    is_on_i = char == 'i' or (is_on_i and comes_before_dot(char))
    plain.push_char(char)
  }

  unicode.name_key(plain)
}

// Whether this is an accent that NFD puts before a dot above, as it does those below a letter.
fn comes_before_dot(char: Char) -> Bool { unicode.nfd("{dot_above}{char}") == "{char}{dot_above}" }

// The name without anything that a terminal would act on. Its key is the same.
pub fn printable(name: Str) -> Text {
  var printed = ""
  for char in name.chars {
    if not char.is_unsafe_to_print() {
      printed.push_char(char)
    } else if char.is_space() {
      printed.push(' ')
    }
  }

  printed
}

fn is_invisible(char: Char) -> Bool {
  not char.is_space() and (unicode.is_default_ignorable(char) or char.is_unsafe_to_print())
}

// The half-width and full-width forms, and the macron and Hangul letters that some are forms of.
// Only these are normalized, since NFKD also drops differences other than width, as in "²" and "2".
fn is_width_variant(char: Char) -> Bool {
  char is '\u{ff00}'..='\u{ffef}' | '\u{af}' | '\u{3131}'..='\u{3163}'
}
