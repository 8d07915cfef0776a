fn sets_of(c: Char) -> (Bool, Bool, Bool) {
  (clings_to_letter(c), is_stress_or_invisible(c), is_hard_to_see(c))
}

test sets_of {
  '\u{ad}'   => (true, true, true)    // a soft hyphen
  '\u{301}'  => (true, true, false)   // an acute
  '\u{306}'  => (true, false, false)  // the breve of й
  '\u{200b}' => (false, true, true)   // a zero-width space
  '\u{3164}' => (false, true, true)   // a Hangul filler
  '\u{a0}'   => (false, false, true)  // a no-break space
  '-'        => (false, false, false)
}
