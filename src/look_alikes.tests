// resemblance.tests has its own list of the look-alikes, and tries each in a name.
test "each look-alike has one letter of each alphabet" {
  for both in twins + stand_ins {
    expect not Alphabet.latin.allows(both.cyrillic) and not Alphabet.cyrillic.allows(both.latin)
  }
}
