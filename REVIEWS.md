# Reviews

## 2027-01-08, of ece1eec
Three small bugs. None gives a wrong pair, and none is in `--region`.

### What I tried
All of it was with the built program and local servers, and with the example's tables unless it says otherwise.
- 9,603 drawn countries, with namesakes, ties, exceptions and up to ten links, some stale or leading out of their
  region. All 34,521 regional reports were the country's, cut down as the ticket says, and no listing was read twice.
- Replies that were cut off, stalled, throttled, redirected, doubled or too large; repeated JSON fields; 5,000 and
  5,001 pages; ids such as `..`, `a+b` and `%41`; odd URLs, tokens and options; damaged rules; and a full disk.
- About 80 odd names and families: look-alikes, accents, capitals, numerals, half-conversions and ties.
- A country of over 200,000 entries (6 s), one of its regions (0.6 s, or 1.2 s with every entry linked), a chain
  3,000 deep (1 s, or 13 s as a region), and names of 200,000 letters.

### Bugs, worst first
1. **A page that's cut off isn't tried again, if its server sends no length.**
   - Input: the Latin server answers one listing with status 200, `Connection: close`, and no length, chunks or
     gzip. The first time, it closes after 20 bytes of the body, or none. It would answer a second call in full.
   - Right: a second try, and the usual report. NOTES.md says that a call "is tried up to 4 times if it's lost,
     late or cut off". The same reply is accepted when it's whole, and the same cut is tried again if the reply
     has a length, chunks or gzip.
   - Got: one try, exit 3 and no report, with `the response only ended because the connection closed, so it may
     be incomplete`. So with such a server, one dropped reply in thousands loses the whole run.
2. **In a long run with a busy server, a 503 stops being tried again.**
   - Input: the country in test/run.py. The Latin server answers the first call for every fourth listing with
     503 and no `Retry-After`, and every other call in full.
   - Right: the usual report, since NOTES.md gives a 503 up to 4 tries, and no listing needs more than 2.
   - Got: exit 3 and no report after 22 s, over a listing that was asked for just once, with `not retried,
     because a site keeps failing and its retry budget is used up`. README.md and NOTES.md give no such limit.
3. **A grave stress accent on е or и makes a name unconvertible.**
   - Input: Семѐй, typed with е and U+0300, against `Semèi`. Likewise Мѝр against `Mìr`.
   - Right: a correct pair, since NOTES.md says that a stress accent is copied. Аба̀й and `Abài` are one, and so
     are Семе́й and `Seméi`.
   - Got: the place is unconvertible, with `no rule for ѐ (U+0450)`, and the Latin entry is extra.

### For the owner to decide
I saw each of these. Most are deliberate, or are limits that README.md or NOTES.md gives.

Regions:
- **An office can be told that all is well while an exception of its own has no effect.** If the rules approve
  `Kopal` for Қaпал, mistyped with a Latin a, the ticket's `--region c2` calls `Qapal` correct and exits with 0.
  Only the country's run reports the unused exception, as the ticket asks.
- **One office's edit can spoil another run, with no warning.** With pages that go by position, deleting a Latin
  entry between two pages made the run skip `Mir`, and call Мир missing. NOTES.md says not to edit during a run,
  which is harder to arrange now that each office mends its own names.
- **A stale link on one Cyrillic top place makes every office read the whole Latin register.** That took 7,584
  calls in place of 724. In the ticket's case 5, adding the link c2–l9 turns `--region c1` from exit 1 to exit 3.
- **A Latin region can be read for nothing.** If Алматы is linked to an entry under `Jetısu`, and there's also a
  top `Almaty`, all of that one is read first, though the report has none of it. With 500 villages, that's 509 calls.

Names:
- **Some names that have become identical make no collision.** Ақтөбе and Ақтобе against two `Aqtobe` give only
  a near miss and a tie, and Шах IV and Шаһ IV against two `Şah IV` only a near miss.
- **A look-alike in the Cyrillic name hides a half-converted Latin one.** Cарыағаш, with a Latin C, is
  unconvertible beside an extra `Saryaғaş`, though either fault alone gives a near miss. README.md's limits
  come close to this case, but don't give it.
- **Roman numerals typed in Cyrillic make no near miss.** ХХ партсъезд is missing, with `HH partsezd` expected,
  and `XX partsezd` is extra. An office that followed the report would misspell it.
- **README.md's limits on near misses leave a real place missing or unconvertible,** so someone may add it twice:
  `Рavloдar`, `Baikoңur`, `Aliя`, `Еш`, Ақтɵбе IV, a Greek Α, and a name with seven doubtful spots.
- **Some bad names are called correct:** two blank names, Ь against a blank, a small ǰ for a capital, and 𝐀бай
  against `𝐀bai`, since Unicode gives a mathematical 𝐀 (U+1D400) to no alphabet.

Reading:
- **Places below a `street` are left out, with no warning.** With a lane under only the Cyrillic street, the exit is 0.
- **Only its status or its `error` marks a page as failed.** `{"places": [], "partial": true, "errors": ["db down"]}`
  is taken for an empty listing, though NOTES.md's rule 7 speaks of pages marked as partial.
- **Two more things end a run with 3, and aren't in README.md:** a page of over 16 MiB, and a 429 whose
  `Retry-After` is 300 seconds, which isn't tried again.

## 2027-01-08, of e913529
A second look at the same code, where the first didn't look. Four more small bugs, none of which gives a wrong
pair. The first point for the owner does give one, and matters more than any of them.

### What I tried
All of it was with the built program and local servers, and with the example's tables unless it says otherwise.
- 1,135,000 drawn half-converted names, by those tables and one with runs, apostrophes and word starts. None was
  called missing or unconvertible.
- 6,942 drawn countries full of near misses, look-alikes and exceptions by id. Shuffling the listings changed only
  the order. All 24,106 regional reports were the country's, cut down, and no kind of problem escaped every
  office but those that README.md names.
- Siblings whose spellings cross between tables, signs and capitals inside runs, and damaged names and kinds.
- https with good and bad certificates, IPv6, proxy settings, each token's server, other encodings, odd JSON and
  cursors, a gzip bomb, and servers that start late, answer slowly or have few workers.
- Signals, slow or closed output, and rules from a pipe, from a link or from the program's own report.
- A country of over 200,000 entries that's unconverted (10 s), has its URLs swapped (9 s), has 210,000 exceptions
  (8 s), or is half-converted under 23 tables (29 s and 1.7 GB).

### Bugs, worst first
1. **A stress accent or a soft hyphen inside a table's run makes a real place missing.**
   - Input: add README.md's run `"ия": "ia"` to the current table. Мари́я, with U+0301 after the и, against `Maria`
     or `María`. Likewise Алия, with U+00AD after the и, against `Alia`.
   - Right: at least a near miss, since README.md gives one where names would "match but for" accents or
     punctuation. Мария and `Maria` are a correct pair, and with the stress on the first а they're a near miss.
   - Got: the place is missing, with `Maríia` or `Ali<U+00AD>ia` expected, and the Latin entry is extra.
2. **A capital inside a run is lost, so the right name is a near miss and a wrong one is correct.**
   - Input: add the run `"нг": "n'g"` to the current table. ӨзенГаз against `Özen'Gaz`.
   - Right: a correct pair, since NOTES.md says that "a capital gives one capital". With no run, ЖаңаөзенГаз and
     `JañaözenGaz` are one.
   - Got: a near miss that expects `Özen'gaz`. Against that spelling, the exit is 0.
3. **A zero-width space ends a word, though NOTES.md says that an invisible sign doesn't.**
   - Input: `Ақ<U+200B>еспе` against `Ak<U+200B>espe`.
   - Right: outdated by the passport table, as it is with a soft hyphen in that spot. A test expects this sign to
     end a word, so it may be NOTES.md that's wrong.
   - Got: the place is missing, and the Latin entry is extra.
4. **A server that holds both registers gets 16 calls at once.**
   - Input: both URLs on one host and port, as in README.md's example, with 64 top villages each and 0.3 s a reply.
   - Right: at most 8, since NOTES.md says "Each server gets at most 8 calls at once". It may mean each register.
   - Got: 16 at once, and the right report.

### For the owner to decide
I saw each of these. They follow README.md and NOTES.md, or neither speaks of them.

Pairing:
- **Two siblings that are both spelled rightly by the 2018 table can make a wrong pair, which is called correct.**
  Тұран and Туран are `Turan` and `Týran` by that table. The current table picks first, so Туран is paired with
  `Turan`, Тұран is missing and `Týran` is extra. The wrong villages' streets are compared, and are missing and
  extra too. No tie or collision warns of it, and an office that deletes extras would delete a real village. With
  Тұран linked to `Turan`, both pairs are outdated. Should such an entry be shown beside the paired one that it fits?
- **Such siblings can even be swapped, with exit 0.** Бірлік and Бирлик are `Birlik` and `Bırlık` by the 2018 table,
  and each is called the correct partner of the other's entry. Their names alone can't show this.

Names:
- **An exception misses a name that differs only in case, a last space or a soft hyphen, with no warning.** With
  `Baikonur` approved for the place Байқоңыр, a street БАЙҚОҢЫР is correct as `BAİQOÑYR`, and the exit is 0. Beside
  `BAIKONUR`, that name is missing. The exception is in use, so not even the country's run speaks of it.
- **Names that have lost letters are called correct,** such as `А?т?бе` and `A?t?be`, or two with U+FFFD.
- **Some Cyrillic look-alikes make no near miss.** Іле is missing beside `Ӏle` (U+04C0), and Ақтѳбе (U+0473) is
  unconvertible beside an extra `Aqtöbe`.
- **A look-alike in a kind isn't pointed out.** With `city` and `сity` (a Cyrillic с), Абай and `Abai` are a near miss
  that expects `Abai`, with nothing wrong to see. So is a kind whose й is typed as two characters in one register.
- **A collision can't be accepted.** Хан and Һан, each approved as `Han` and linked, still mean exit 1.

Running:
- **A second `--region` silently replaces the first.** In the ticket's case 1, `--region c1 --region c2` prints
  `0 problems` and exits with 0, though c1 has a problem. The report doesn't say which region it's of.
- **A server that serves only a few connections at a time makes a run crawl.** With four, each kept open until the
  program closes it, 60 entries took 91 s. If the server closes idle ones after 5 s, they took 15 s.
- **A token that a server repeats in its `error`, with status 200, is printed** on standard error.
