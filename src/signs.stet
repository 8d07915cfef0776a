// The characters that a reader may overlook. Spelling, near misses and the report each have their
// own set of these, since each does something else with them.
import unicode

const zero_width_space: Char = '\u{200b}'

// For spelling, which copies such a sign and goes on with the same word. It's any combining accent,
// or an invisible sign such as a joiner or a soft hyphen. One that has a script of its own isn't
// among them, since a spelling has to be wholly Latin. Nor is the zero-width space, which parts
// words.
pub fn clings_to_letter(c: Char) -> Bool {
  match unicode.script(c) {
    :inherited => true
    :common => unicode.category(c) is :format and c != zero_width_space
    else => false
  }
}

// A digit, a space or punctuation.
pub fn ends_word(c: Char) -> Bool { unicode.script(c) is :common and not clings_to_letter(c) }

// For near misses, which also try a name without these. That pairs nothing, so every invisible sign
// can go. Of the accents only the acute and the grave can, since others make letters such as й.
pub fn is_stress_or_invisible(c: Char) -> Bool {
  c is '\u{300}' | '\u{301}' or unicode.is_default_ignorable(c) or unicode.category(c) is :format
}

// For the text report, which writes these as code points. An accent can be seen, so it isn't one,
// but a space is, and so is anything that a terminal would obey.
pub fn is_hard_to_see(c: Char) -> Bool {
  c.is_space() or c.is_unsafe_to_print() or unicode.is_default_ignorable(c)
}
