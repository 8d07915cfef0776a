# Notes

## Open questions
None.

## Rules that must always hold
1. No entry, in either register, has more than one partner.
2. An approved link whose ids both exist always pairs those two entries. Nothing else pairs two places, unless
   their parents are partners or both are at the top.
3. A Cyrillic letter is never taken for the Latin one that it looks like, or the other way around. Only a link
   pairs a Latin name that has a Cyrillic letter, and only a link or an approved exception pairs a Cyrillic name
   that has a Latin letter. Either name is reported as mixed alphabets, even if it's paired.
4. A pair is correct only if its kinds agree, and its Latin name is exactly its approved exception's, or the
   current table's if it has none. A link never makes a spelling right.
5. The table that's said to explain a spelling gives exactly that spelling.
6. Where names can't tell places apart, nothing is guessed. So no crossed pair is made, though a pair made by a
   link or an exception stands.
7. No place is called missing or extra because a server failed, or on the strength of a page whose status or
   `error` marks it as failed. A register whose every page arrives within four tries isn't called unreadable for
   the failed tries, unless a `Retry-After` is too long. No listing is asked for more than 5,000 pages.
8. No place is called missing when an unpaired entry under its parent's partner has its name, partly converted by
   one table. Nor do stress accents and invisible signs in its name ever cost it a near miss.
9. No entry drops out of the country's report, or out of its region's. A region's findings are those of a run of
   the whole country that show one of its entries, even where a link leads out of the region.

## Other rules

### Spelling
- Names are compared in NFC, and otherwise exactly: case, spaces and the kind of apostrophe all count.
- A blank name is treated like any other, so two blank names can be a correct pair.
- A word of two or more letters that's all capitals stays so (ШУ is SHU). Otherwise a capital gives
  one capital (Шу is Shu), which goes to the word's next Latin letter if its own gives none.
- Digits, punctuation and the zero-width space are copied, and end a word. A stress accent, or another
  invisible sign such as a soft hyphen, is copied too, and doesn't.
- A table gives no spelling that NFC would turn into one with a letter of another alphabet.
- If several tables give the same spelling, the newest is said to explain it.

### Pairs and ties
- Both registers use the same words for kinds of place.
- Under each pair of parents, exceptions get the first pick of the Latin names, then the current
  table, then each older one. A tie is never settled by a later table.
- If a tie has more places than Latin entries, each place is still a rival for its other spellings.
  So with Шу, Шу and Шү against `Şu` and `Shu`, nothing is paired.
- A place with an exception still competes for its table's spelling. If Хан is approved as `Kan`, and
  the Latin register has only `Han`, then Хан and Һан are ambiguous and collide.
- The unpaired entries that cross a pair may be tied. They and the pair's own entries make a tie like any other.
  So Тұран and Туран collide beside `Turan` and `Týran`, since `Turan` is the best unpaired fit of each.

### Near misses
- Look-alikes include Һ for H, Ү for Y, and Ј, Ѕ and Ԛ from other Cyrillic alphabets, with any accent.
  In a Latin name, a small letter counts if its capital does. In a Cyrillic name, a Latin H is tried as
  both Н and Һ, and a Y as both У and Ү, up to 64 readings of the name.
- In a Cyrillic name only, these are look-alikes too: ɵ (U+0275) for ө, Ɵ (U+019F) for Ө, ǝ (U+01DD)
  for ә, and F for Ғ.
- Where a half-converted name doesn't show what became of a letter, each reading is tried: an
  apostrophe as a letter's or as punctuation, and `нг` as a run or as what's left of ньг. If a name has
  more than six such spots, its runs are read whole, and its apostrophes all in the same way.
- A name whose Latin letters were copied may be half-converted too, so `Abaй IV` nearly fits Абай IV.
- An acute or a grave on any letter is a stress accent. The invisible signs are Unicode's format and
  default-ignorable characters, the zero-width space among them.

### The rules file
- The rules are refused if a table or an approved Latin name has a letter of the wrong alphabet, a table
  writes a sign whose capital is one (µ), two approved exceptions disagree, two tables share a name, a
  field is unknown, or `capitals` has anything but one capital for each of some small letters.
- An exception with an id beats one without, and lapses if the place's Cyrillic name changes.
- A link's ids are compared exactly. Even a link that isn't approved needs all its fields, and no empty id.
- Approved links that disagree are refused even if a register lacks their ids.
- A repeated link stands in the rules' order where it's first approved.

### The report
- An unpaired place is listed once for each Latin name that fits it, or that nearly does. A Latin name is shown
  beside each place that it nearly fits, but no two entries are set side by side twice.
- An ambiguous entry is also shown in the near miss of any entry that nearly fits it, unless that one
  is ambiguous too.
- Mixed alphabets and collisions come on top of an entry's outcome, even if it wasn't compared. A Latin
  Roman numeral in a Cyrillic name counts as mixed alphabets.
- A place that has moved is missing under one parent and extra under the other, until it's linked. Then it's
  reported as moved, with no note.
- An entry's `hides` is the same in every finding that shows it, even if it's hidden itself.
- If a link pairs entries of two regions, both regions' reports have the pair, and each counts only its own entry.
- The text report writes invisible and control characters as code points, such as `<U+00A0>`.

### Reading the registers
- Each register gets at most 8 calls at once, so a server that holds both may get 16.
- A call has 30 seconds, and is tried again if it's lost, late or cut off, or its status is 408, 429, 500,
  502, 503 or 504. It has its four tries however many other calls have failed, and even if the server sends
  `x-should-retry: false`.
- A register that lists an id twice, or whose pages go in a circle, counts as unreadable. With `--region`, a
  listing that isn't asked for can't make it so, even by repeating an id.
- The registers shouldn't be edited during a run, since the API has no snapshots.
