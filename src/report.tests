test visible {
  "Töle bi"       => "Töle bi"
  "Töle\u{a0}bi " => "Töle<U+00A0>bi<U+0020>"
  "Ş\u{200b}u"    => "Ş<U+200B>u"
  "a\n\u{1b}[2J"  => "a<U+000A><U+001B>[2J"
}
