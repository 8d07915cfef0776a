# Notes

## Open questions
- **What do the two registers' APIs look like?** SPEC.md doesn't say. The program supposes one small
  paged JSON API for both, and that both use the same words for kinds of place.
- **Should a name with a look-alike letter still be paired?** It isn't, since that would treat the
  two letters as one. So the places below it aren't compared until its name is mended.
- **Do names collide across the whole country, or only under one parent?** Only under one parent,
  where an address could no longer tell them apart.

## Rules that must always hold
1. No entry, in either register, has more than one partner.
2. Two places are partners only if their parents are partners, or both are at the top.
3. A Cyrillic letter is never taken for the Latin one that it looks like, or the other way around.
4. Where the ministry has approved an exception, no other spelling is called correct.
5. The table that's said to explain a spelling gives exactly that spelling.
6. No place drops out of the report, and where names can't tell places apart, nothing is guessed.
7. No place is called missing because a server failed.
