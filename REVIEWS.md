# Reviews

## 2027-01-08, of 796d8af

### Bugs

**1. A student who joins under an email address can never be enrolled.**

- Input: `POST /join` with `{"name": "ann@college.example", "password": "a long password"}`. It gets 200
  and a token, and she can log in. The instructor then sends `POST /meadows/ID/students` with
  `{"name": "ann@college.example"}`.
- Right answer: 201. README.md says that an instructor "may enroll anyone who has joined", and a college
  address is a likely name for a student to choose. Nothing warns her against it.
- What it did: 404 `no_such_member`, and the same after a restart, in capitals, or by her id. The meadow
  stays hidden from her, so she can play only by joining again under another name. It happens with any
  name tried that has an `@` after its first character, such as `cy@farm` or `queen bee @ home`.

### For the owner to decide

These are gaps that README.md or NOTES.md names. Each was tried.

- **Any instructor can take over another's student.** `dean` enrolled `prof`'s student Ann in a new meadow
  without her consent, reset her password, and opened her hive on `prof`'s meadow. Should an instructor's
  trust reach beyond their own class?
- **Students get no `workers` or `honey_in_comb` until the season is closed,** not even their own, though
  the ticket makes no such exception. This is the open question in NOTES.md.
- **A pause just after a restart drops the missed days, with no warning.** Of 30 that were due on a full
  meadow, 1 had passed when the pause came. The season's remaining dates all slip by the other 29.

### What else was tried, with no bug found

- 60 random seasons of 160 days, against a separate model of the game, with changes of development times
  and 26 kills. Every inspection, harvest, journal entry and standing agreed, and so did all 95,122
  pages. They had 100 swarms, 129 splits and 511 colonies that died out.
- 100 students, 100 blooms and 400 full hives of four boxes, with over a million workers. A day took at
  most 0.3 s, and the standings 6 ms. After an outage, and four kills while it caught up, each day had
  passed once, and the standings matched the pages. 400 harvests, each sent twice at once under a key,
  counted once.
- Strangers, outsiders and classmates on 15 routes, racing splits and new hives, odd names in paths,
  partial and null settings, the ends of `after` and `limit`, and a restart after an instructor's change
  of password.
- Data from before the records, a data folder behind a link, and a second server on the same data, which
  is refused. With each data file cut short, the server gave the same answers or refused to start.

### What's called proved

These slips were put in a scratch copy together, and all 217 claims still proved. The program has none of
them.

- Anyone who isn't enrolled reads every record whole.
- The list of hives shows the class each colony's number of workers.
- A page swaps `nectar` with `larvae_lost`, and `hunger` with `old_age`.
- A colony that swarms has that day's `nectar` set to 0, and is left with 6 crowded days.

A plain `stet test` failed with all of them in, but passed with just the last. Its crowded days would
matter only where a queen is reared in one day.
