# Place Names in Two Alphabets

A Kazakh ministry is moving its register of places from the Cyrillic alphabet to a Latin one, in a new database
with different ids. This command checks that move. It reads both registers over HTTP, from regions down to streets,
and pairs each place with its new entry. It works out which of the ministry's conversion tables or exceptions
explains each new spelling, and reports what's missing, misspelled, outdated or no longer distinct. It changes
nothing in either register.

## Running it
These commands build the program, serve two small registers for five minutes, and compare them. Run them in the
project's folder.

    stet build
    python3 example/serve.py 8931 &
    sleep 1
    export CYRILLIC_URL=http://127.0.0.1:8931/cyrillic LATIN_URL=http://127.0.0.1:8931/latin
    tmp/main example/rules.json

The report gives each problem, and then the totals. This one ends like so:

    outdated
      Cyrillic: Қызылорда / Шиелі (village 4352)
      Latin: Qyzylorda / Shıeli (village c)
      explained by: table 2018
      expected: Şielı

    6 problems in 8 Cyrillic and 6 Latin entries
      missing: 1
      near miss: 1
      mixed alphabets: 1
      collision: 1
      ambiguous: 1
      outdated: 1
      not compared: 2
      correct: 2

To check real registers, set the two URLs to [their servers](#the-registers-api), and give the ministry's
[rules file](#the-rules-file). If a server needs a bearer token, set `CYRILLIC_TOKEN` or `LATIN_TOKEN`. A token is
sent only over https or to this machine.

- `--json` prints the report as JSON.
- `--all` also lists the correct pairs, and the entries that weren't compared.
- `--region ID` checks just [one region](#one-region).

| Exit code | Meaning |
|-|-|
| 0 | There are no problems. |
| 1 | The report has problems. |
| 2 | The arguments, the settings or the rules are wrong. |
| 3 | A register is unreadable, so there's no report. |
| 4 | The report couldn't be written. |

Two registers of over 200,000 entries each take 3 to 9 seconds and up to about 350 MB, with local servers.
With 20,000 links they take about as long. One of their 20 regions takes under a second, or about as long as the
country if both registers have to be searched to the end.

## The rules file
The ministry's tables, exceptions and links are in one JSON file. Start from [example/rules.json](example/rules.json),
whose tables are illustrations, and aren't official.

- `current` is the table in force, and `older` lists earlier ones, newest first.
- A table's `letters` map small Cyrillic letters, or runs such as `ия`, to Latin text. The longest run
  wins. `word_start` overrides them at the start of a word, and `capitals` gives unusual capitals,
  such as `İ` for `i`.
- An exception counts only if it's `approved`. It covers every place with exactly that `cyrillic` name,
  or just one of them if it also has that place's `id` in the Cyrillic register.
- A link counts only if it's `approved`. It pairs the entries with its `cyrillic_id` and `latin_id`. The rules
  are refused if two links give an id different partners.

## Reading the report
A place and a Latin entry that are paired are *partners*. A place *fits* an entry if the Latin name is, character
for character, what an exception or a table gives for the place. They also have to be unlinked and of the same kind,
and both at the top or under parents that are partners.

All but the last two of these findings are problems.

| Finding | Meaning |
|-|-|
| missing | A Cyrillic place has nothing like it under its parent's partner. |
| extra | The same, for a Latin place. |
| near miss | Not paired, but [nearly alike](#near-misses), as when a name has a look-alike or is half-converted. |
| mismatch | Paired by a link, but the kinds differ, or no exception or table gives the Latin name. |
| moved | Just one of a linked pair is at the top, or one's parent has a partner that isn't the other's parent. |
| mixed alphabets | A name in either register has letters of another alphabet. |
| unconvertible | Not paired: the current table lacks one of the name's letters. |
| collision | Distinct names under one parent have, or ought to have, the same Latin spelling. |
| ambiguous | Not paired: the spelling fits, but so does a rival's, or the pair is [crossed](#crossed-pairs). Such an entry may be shown in a near miss too. |
| exception ignored | Paired, and spelled by a table, where an approved exception says otherwise. |
| outdated | Paired, and spelled by an older table. |
| unused exception | An approved exception fits no place. |
| unused link | An approved link has an id that its register lacks. It affects no entry. |
| not compared | The place is unlinked, and its parent has no partner. Mend or link that, and run it again. |
| correct | Paired, and spelled by its approved exception, or by the current table if it has none. |

## Links
A renamed, mistyped or moved place, or a namesake, has no partner, so nothing below it is compared. Its
line in the report says how many entries it *hides*, which is `hides` in JSON. Link those that hide the
most first. In the example, `Аlmaty` was typed with a Cyrillic А:

    near miss
      Cyrillic: Алматы (city 75), hides 1
      Latin: Аlmaty (city e), hides 1
      expected: Almaty

Approve the link in example/rules.json, and run it again:

    "links": [{"cyrillic_id": "75", "latin_id": "e", "approved": true}]

Now the street below is compared, and is correct. The city's spelling is still a problem:

    mismatch
      Cyrillic: Алматы (city 75)
      Latin: Аlmaty (city e)
      expected: Almaty
      linked

A link comes before every exception and table, and pairs its entries whatever their names, kinds and
parents, even below an unpaired parent. Their siblings are compared as if they weren't there. If the kinds
agree, and its exception or a table gives the Latin name, a linked pair is judged as any other. Linked
entries are still checked for mixed alphabets and collisions.

## One region
A regional office gives the id of its top place in the Cyrillic register, with the ministry's usual rules:

    tmp/main example/rules.json --region 75

The *region's entries* are that place, each Latin entry that a finding shows beside it, and everything below
any of these. The report has the country's findings that show at least one of them, each whole, so it may show
another region's entry too. The totals and the exit code go by those findings, and the numbers of entries are
the region's. If no Cyrillic top place has exactly that id, or `--region` is given twice, the exit code is 2.

Only a run of the whole country reports:
- unused exceptions and unused links
- an extra Latin top place, such as a renamed region that isn't linked yet
- mixed alphabets and extras among the Latin entries that are no region's. Those are at or below a Latin top
  place that no finding shows beside a Cyrillic top place.

So the ministry should still run it, even when no office has a problem.

The run reads both top listings and the region's own, and others only where its findings may depend on them.
That's mostly for links. The API can't look up an id, so if a link leads out of the region, the other register
is searched a level at a time, and an unused link takes all of it. A Cyrillic top place's link is followed in
every region's run, since its partner's name may make a collision. To keep the offices' runs quick, remove the
links that the country's run calls unused.

## The registers' API
`GET URL/places` lists the top places, and `GET URL/places?parent=ID` the places under one:

    {"places": [{"id": "43", "name": "Қызылорда", "kind": "region"}], "next": "abc"}

Unless `next` is missing or null, the call is repeated with `page=abc`. A `kind` can be any word, and a
`street` has nothing below it.

A *listing* is the top places, or those under one parent. A register is unreadable, so that the exit code
is 3 and there's no report, if it breaks one of these rules:

- Each page has status 200, and its `error` field is absent or null. Any other value is an error, even `false`
  or an empty text. The message names the register, the listing, and the status or the error.
- Each page arrives within four tries. One with status 200 that ends only by the connection closing, and isn't
  complete JSON, counts as cut off, so it's tried again and nothing in it is used.
- A listing has at most 5,000 pages, empty or not. If page 5,000 has a `next`, no more are asked for.
- The Cyrillic register has a top place. An empty Latin one is compared, since the work may not have begun.

## The finer points
### Crossed pairs
A pair is *crossed* if a table would make it, and each of its entries also fits one that's left unpaired. Туран
is `Turan` by the current table, but beside Тұран and `Týran` both villages may be spelled by the 2018 one. So the
pair isn't made, and all four are ambiguous. A link or an exception settles them. Crossing is judged once, as if
every such pair were made, so leaving one out crosses no other.

### Near misses
Two unpaired entries are a near miss if they'd fit but for look-alikes, case, accents, spacing, punctuation or their
kind, or if the Latin register has the name unconverted. There are three more ways to be one.

A Latin name that still has Cyrillic letters is a near miss of a place if converting them by one table,
current or older, gives that table's spelling of the place, as with `Aqtөbe` and Ақтөбе.

A Cyrillic name that has Latin letters is a near miss of an entry if they're look-alikes, or if copying
them all and converting the rest by one table gives the entry's name, or nearly does, as with Абай IV and
`Abai IV`. A copied letter is a letter of its word. To pair such a name, approve an exception or a link.

A place is also a near miss of any entry that it would fit, or nearly fit, without its stress accents (acute or
grave) and invisible signs. So where a table has the run ия, Мари́я is a near miss of `Maria`.

## Limits
- Siblings whose spellings are wholly swapped between two tables, or that cross only through a longer chain, may
  be paired wrongly. Бірлік and Бирлик are `Birlik` and `Bırlık` by the 2018 table, but each is called the correct
  partner of the other's entry. A link settles them.
- A name that's spelled partly by one table and partly by another, such as `Shoqan Uälihanov`, is missing and extra,
  unless it differs from one table's spelling only as a near miss does. So is a name whose Roman numeral is typed in
  Cyrillic letters, since ХХ партсъезд is expected to be `HH partsezd`. An exception or a link pairs either.
- An exception doesn't cover a name that differs in case, spacing or invisible signs. If `Baikonur` is approved
  for Байқоңыр, then БАЙҚОҢЫР is still spelled by the table, with no warning.
- A capital inside a table's run is lost, so with the run нг, ӨзенГаз has no capital G. A sign inside a run breaks
  it in the expected spelling, so with the run ия, Мари́я is expected to be `Maríia`.
- A letter with no single capital, such as a table's ǰ, stays small.
- ѐ and ѝ have no spelling unless a table lists them, even where they're typed as е or и and a grave accent.
- Only its status or its `error` marks a page as failed. With status 200, `{"places": [], "partial": true}` is
  an empty listing, so its places are called missing or extra.
- A page of over 16 MiB, or a long `Retry-After`, makes a register unreadable. One page's waits may come to
  about two minutes.

Where a near miss isn't found, its place is called missing or unconvertible, and its Latin entry extra.

- A name that needs one letter read by its shape and another by a table isn't found, such as `Рavloдar`,
  with a Cyrillic Р, for Павлодар. Nor is one that needs one Latin letter read as a look-alike and
  another copied, such as `Aqtöbe IV` for Ақтɵбе IV, with a Latin ɵ.
- A half-converted form of an exception's spelling isn't found. Байқоңыр is a near miss of `Baiқoңyr`,
  but missing beside `Baikoңur`.
- A name that stops inside a table's run may not be found. Where both ия and я are `ia`, `Aliя` isn't
  a near miss of Алия.
- No word is taken to begin with ъ or ь, so by the passport table `Еш` isn't a near miss of Ьеш.
- A stress accent or an invisible sign may hide a run in a half-converted Latin name, if the place has none there.
- Some look-alikes make no near miss, such as f for ғ, Ǝ (U+018E) for Ә, Ӏ (U+04C0) for I, and ѳ (U+0473) for ө.
  Greek ones make none either, though they're reported as mixed alphabets.
- Nor does a look-alike in a Cyrillic name make one beside a half-converted Latin name. Cарыағаш, with a Latin C,
  isn't a near miss of `Saryaғaş`.
- A name with more than six doubtful spots may not be found. NOTES.md says which readings are tried.

## What's proved
These rules are proved for any registers and any rules file, in runs that finish. They're about the entries that were
read, which with `--region` may be only part of each register. That every place a server lists is read, and kept with
its own name, kind and parent, is only tested.

### Reading the registers
- The registers are compared only if every page that was asked for was read, with status 200 and no
  `error` but null, and the Cyrillic register has a top place. Finding that field in the JSON is only tested.
- A page is tried at most four times. That it gets all four if it needs them is only tested.
- Reading a listing asks for at most 5,000 pages, where a page that's tried again counts once. That each
  listing is read just once, and that one of 5,000 pages is accepted, is only tested.
- A region's run starts from the Cyrillic top place with exactly the id that was given. It reports only once
  the listings under the region's entries have been read, and the other id of each of their links has been found,
  or sought in its whole register. Keeping track of which listings are unread is only tested.

### Pairing
An exception is the best *source* of a name, then the current table, then each older one.
- Just the approved links count, and they're refused exactly when two give an id different partners.
- An approved link whose ids both exist pairs those two entries.
- No entry has more than one partner, and partners are linked or else fit.
- A place and an entry that fit are paired, unless their pair is crossed, or one of them fits another by a source
  that's at least as good.
- A crossed pair is never made. So no table's pair leaves one place missing and one entry extra that each fit one
  of its two.
- Only a link pairs a Latin entry that has an unlinked namesake of its kind under its parent.
- A place never gets an entry by name that another place fits at least as well, unless a better source points that
  other place to an entry of its own, or to several namesakes. That there are enough of those to go around is
  only tested.
- If an unpaired place fits an unpaired entry, there's a reason: the one that it fits best has a namesake, or
  another unpaired place fits that one too.
- Where a place fits a Latin entry by its approved exception, no table pairs either of them.

### The two alphabets
- A table spells only a name that's wholly Cyrillic, and its spelling is wholly Latin, as an approved
  name is. Where Unicode's normal form (NFC) changes a spelling, the result is checked on every call instead.
- So only a link pairs a Latin name that has a look-alike, or is half-converted. Only a link or an exception
  pairs a Cyrillic name that has a Latin letter.
- Exactly the names with a letter of another alphabet are reported as mixed alphabets.
- In these rules, a sign that Unicode gives to no alphabet is allowed in both, even if it looks like a letter,
  as a mathematical 𝐀 does.

### The findings and the report
- Every entry of both registers has an *outcome*: a finding other than moved, mixed alphabets or collision.
- A pair, linked or not, is correct exactly when its kinds agree and it has the approved exception's
  spelling, or the current table's if there's no such exception.
- A pair is a mismatch exactly when it's linked, and its kinds differ or no source gives its Latin name.
  Any other pair's finding names a source that gives that name.
- Exactly the pairs that have moved are reported so, and they're all linked.
- An entry that's called missing, extra or unconvertible has no partner, is at the top or under a paired
  parent, and fits no unpaired entry. One that's not compared has a parent with no partner.
- Two distinct names under one parent are in a collision exactly when they have, or ought to have, the
  same Latin spelling. A place has the spelling of its partner, or else of the unpaired entry that it fits best,
  and not of a near miss.
- The country's report lists every problem, with its entries' ids and names. If it has none, then every entry is
  paired with one of its kind, at the top or under its parent's partner, and has the name that the rules require.
- A region's report keeps just the findings that show one of its entries, counts just those entries, and has an
  outcome for each. If it has no problems, then each of its Cyrillic places is paired and named in that way, and
  each of its Latin entries has a partner.
- A run that has printed its report exits with 0 if that has no problems, and otherwise with 1.

### What the proofs leave out
The proofs take as given which script Unicode says a character has, which exceptions and links were read
from the rules, what each table is called, and which Latin letters it gives for a name. They'd hold of a table
that spelled nothing. They end at the report's contents, before it's turned into text or JSON.

## What's only tested
A *plain model* is a second, slow version of a rule, and *drawn* inputs are made at random. Tests alone check these:
- How the rules are read, and how a table spells a name, against a plain model on drawn tables.
- Whether an unpaired entry is ambiguous, a near miss, or else missing or extra, against a plain model
  on drawn registers and links. The proofs would let any be called ambiguous.
- That a look-alike, a half-converted name or one with copied Latin letters is a near miss, the last two on
  drawn tables with runs, apostrophes and silent letters, and that two entries are set side by side only once.
- That stress accents and invisible signs don't cost a place a near miss, on drawn tables and names.
- How many entries each one hides, against a plain model on drawn registers and links.
- That a region's report is the same as if both registers had been read whole, on drawn registers and links,
  and which listings its run leaves unread.
- Unused exceptions and links, the findings' notes and order, the parents' names that are shown before an
  entry's own, the counts of each kind, and how the report is printed.
- That each register is read from its own server, that the walk asks for every page and stops at a
  repeated id, and that a failing server leads to the right report or none, on a simulated network.
- Which failures are tried again, which replies count as cut off, the messages for an unreadable register, and
  the exit codes 2, 3 and 4.

## Finding your way in the code
`stet test` runs the tests, and `stet prove` checks the proofs. `stet test --scripts` also runs test/, which tries the
built program over real sockets, on the example and on registers of a country's size. NOTES.md has the rules that
must always hold, and the details that this page leaves out.

| Job | Files in src/ |
|-|-|
| The command | main.stet |
| Reading a register | api.stet, with walk.stet and tries.stet, and register.stet |
| Reading the rules, and spelling a name | rulebook.stet, links.stet, conversion.stet, alphabet.stet and signs.stet |
| Pairing | pairing.stet, with draft.stet and crossings.stet |
| Saying what became of each entry | findings.stet, with leftovers.stet and meetings.stet |
| Finding near misses | resemblance.stet, look_alikes.stet and completions.stet |
| One region | region.stet for what's in it, and survey.stet for what has to be read |
| Printing | report.stet |

A claim stands at the top of its function, and the lemmas behind the claims are in src/proofs. A module's tests are
in the .tests file of its name. They build their inputs with samples.tests and drawn_tables.tests, and list findings
with summaries.tests.
