# Reviews

## 2027-01-08, of 796d8af

### Bugs

**1. A student who joins under an email address can never be enrolled.**

- Input: `POST /join` with `{"name": "ann@college.example", "password": "a long password"}`. It gets 200
  and a token, and she can log in. The instructor then sends `POST /meadows/ID/students` with
  `{"name": "ann@college.example"}`.
- Right answer: 201. README.md says that an instructor "may enroll anyone who has joined", and a college
  address is a likely name for a student to choose. Nothing warns her against it.
- What it did: 404 `no_such_member`, and the same after a restart, in capitals, or by her id. The meadow
  stays hidden from her, so she can play only by joining again under another name. It happens with any
  name tried that has an `@` after its first character, such as `cy@farm` or `queen bee @ home`.

### For the owner to decide

These are gaps that README.md or NOTES.md names. Each was tried.

- **Any instructor can take over another's student.** `dean` enrolled `prof`'s student Ann in a new meadow
  without her consent, reset her password, and opened her hive on `prof`'s meadow. Should an instructor's
  trust reach beyond their own class?
- **Students get no `workers` or `honey_in_comb` until the season is closed,** not even their own, though
  the ticket makes no such exception. This is the open question in NOTES.md.
- **A pause just after a restart drops the missed days, with no warning.** Of 30 that were due on a full
  meadow, 1 had passed when the pause came. The season's remaining dates all slip by the other 29.

### What else was tried, with no bug found

- 60 random seasons of 160 days, against a separate model of the game, with changes of development times
  and 26 kills. Every inspection, harvest, journal entry and standing agreed, and so did all 95,122
  pages. They had 100 swarms, 129 splits and 511 colonies that died out.
- 100 students, 100 blooms and 400 full hives of four boxes, with over a million workers. A day took at
  most 0.3 s, and the standings 6 ms. After an outage, and four kills while it caught up, each day had
  passed once, and the standings matched the pages. 400 harvests, each sent twice at once under a key,
  counted once.
- Strangers, outsiders and classmates on 15 routes, racing splits and new hives, odd names in paths,
  partial and null settings, the ends of `after` and `limit`, and a restart after an instructor's change
  of password.
- Data from before the records, a data folder behind a link, and a second server on the same data, which
  is refused. With each data file cut short, the server gave the same answers or refused to start.

### What's called proved

These slips were put in a scratch copy together, and all 217 claims still proved. The program has none of
them.

- Anyone who isn't enrolled reads every record whole.
- The list of hives shows the class each colony's number of workers.
- A page swaps `nectar` with `larvae_lost`, and `hunger` with `old_age`.
- A colony that swarms has that day's `nectar` set to 0, and is left with 6 crowded days.

A plain `stet test` failed with all of them in, but passed with just the last. Its crowded days would
matter only where a queen is reared in one day.

## 2027-01-08, a second review, of 9f28087

### Bugs

None new. The code hasn't changed since the review above, so its bug and its questions are still open.

### For the owner to decide

Each was tried. README.md or NOTES.md allows them all, so they aren't counted as bugs.

- **A student whose bees starved can have four colonies in the final standings.** Cy had 0 colonies and 0
  workers when a 60-day season ended. Before it was closed, she took a starter and split it three times,
  which left her with 4 colonies and 400 workers. Ann, whose bees lived all season, had 1 and 708. Only
  Cy's records show the difference, and the ticket was meant to save opening those. Should starters and
  splits stop when the season ends?
- **An instructor who forgets their password loses their meadows for good.** A restart with a new
  `INSTRUCTOR_PASSWORD` ignores it, with no warning. Another instructor gets 404 for the meadow, so
  nobody can close the season and open its records for marking. Should there be a way back in?
- **Someone who has joined can't be made an instructor.** After `dean` joined, a start with
  `INSTRUCTOR_NAME=dean` only logged a warning. So a student can also take a future instructor's name.
- **Ties in the standings put capitals first,** as in `Zoe`, `ann`, `bo`, `Émile`, though a name's case
  counts for nothing elsewhere. The whole class is tied until someone feeds or harvests.
- **A few foragers among many blooms bring home nothing,** however rich the blooms are, since each share
  is rounded down. 7 foragers got 70 drops from one bloom next door, and 0 from the same nectar in 100
  blooms. 200 foragers lost only 1% among 99 blooms.
- **A key that's used again for another student's reset gets 409 `already_done`,** though that reset
  wasn't done and the old password still works. The hive and day routes say `key_reused`.

### What else was tried, with no bug found

- Six full meadows at once, each with 960,000 workers by the end, on clocks of a second a day, while 100
  students made 44,000 requests. None failed or took over 0.6 s, every record that was read balanced, and
  the scores matched the harvests. The clocks fell up to 11 days behind, but a small meadow's kept time.
- 500 meadows whose days fell due while the server was suspended. Each day passed once.
- Data from the first release, which then played 40 days just as that release did. Also 40 kills in the
  first 0.12 s of the start that upgrades it, and an upgrade with missed days, stopped three times.
- The data folder removed or replaced while in use, flipped bits in the filed pages, a missing file of
  pages, a file that couldn't grow, and too little memory. Each gave an error or a refusal to start.
- Names in other scripts, accents written both ways, and odd passwords as JSON and as forms, through
  joining, logging in, changing and resetting. A whole class joining at once, and races for a name and
  for a class's last places.
- Keys used again on another hive or meadow or after a kill, malformed and outsized bodies, and
  README.md's first game as it's written.
