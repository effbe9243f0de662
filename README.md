# Hives on the Same Meadow

This is a beekeeping game for an agricultural college that has more students than teaching hives. Each
student keeps imaginary hives, on a meadow that the whole class shares. The instructor sets when the
flowers bloom and how long bees take to grow up, and the students add boxes, feed, split and harvest.

Time passes between visits. Today's eggs become foragers weeks later, the colonies compete for the same
short-lived blossoms, and a crowded one may swarm into a classmate's empty hive. Students see only the
frames that they pull out. The game is a server with a JSON API, and it has no web page.

## A first game

Build the server and start it. This start also creates the instructor's account.

```sh
stet build
INSTRUCTOR_NAME=prof INSTRUCTOR_PASSWORD='a long password' tmp/main
```

Then run this in a second terminal, once. It needs Python 3, and curl 7.82 or later. The instructor sets
up a meadow and enrolls Ann, who starts a colony. Three weeks pass, and she inspects a frame and harvests it.

```sh
post() { curl -s "127.0.0.1:8080$2" -H "Authorization: Bearer $1" --json "$3"; }
field() { python3 -c "import json, sys; print(json.load(sys.stdin)['$1'])"; }

prof=$(post "" /login '{"name": "prof", "password": "a long password"}' | field token)
ann=$(post "" /join '{"name": "ann", "password": "bees on the heath"}' | field token)
meadow=/meadows/$(post $prof /meadows '{"name": "North field", "blooms": [{"name": "willow",
  "place": {"x": 300, "y": 0}, "first_day": 3, "last_day": 20, "drops_per_day": 12000}]}' | field id)
post $prof $meadow/students '{"name": "ann"}' > /dev/null

post $ann $meadow/hives '{"x": 100, "y": 0}' > /dev/null
post $ann $meadow/hives/1/colony '{}'
for day in $(seq 21); do post $prof $meadow/days '{}' > /dev/null; done

post $ann $meadow/hives/1/inspections '{"frames": [6]}' | python3 -m json.tool
post $ann $meadow/hives/1/harvests '{"frames": [6]}'; echo
curl -s 127.0.0.1:8080$meadow/students -H "Authorization: Bearer $ann"; echo
```

It prints the frame, the harvest of its 79 cells of honey, and the standings.

```text
{
    "frames": [
        {
            "number": 6,
            "bees": 39,
            "has_queen_cells": false,
            "cells": {
                "egg": 21,
                "honey": 79
            },
            "rows": [
                "eeeeeeeeeeeeeeeeeeee",
                "eHHHHHHHHHHHHHHHHHHH",
                "HHHHHHHHHHHHHHHHHHHH",
                "HHHHHHHHHHHHHHHHHHHH",
                "HHHHHHHHHHHHHHHHHHHH"
            ]
        }
    ]
}
{"honey":79}
{"students":[{"name":"ann","honey_harvested":79,"syrup_fed":0,"colonies":1}]}
```

In the rows, `e`, `l` and `p` are an egg, a larva and a pupa, `H` is honey, `S` is syrup and `.` is an empty
cell. Queen cells on a frame mean that the colony is crowded and may swarm within a week, or is rearing a
new queen. In a real class you needn't pass the days by hand, since one passes every six hours. NOTES.md
has the game's numbers.

## Running a class

### Settings

An instructor creates a meadow by sending these to `POST /meadows`.

| Setting | Default | Meaning |
|-|-|-|
| `name` | Required | |
| `blooms` | None | Each has a `name`, `place`, `first_day`, `last_day` and `drops_per_day` |
| `development` | `egg` 3, `larva` 6, `pupa` 12, `nurse` 20, `forager` 20, `queen` 16 | Days in each stage, and to rear a queen, from 1 to 60 |
| `flight_range` | 2000 | How many metres a forager flies |
| `swarm_range` | 1000 | How many metres a swarm flies |
| `season_days` | 180 | The day on which time stops, up to 1000 |
| `seconds_per_day` | 21600 | The real length of a day, up to a week. `null` pauses the clock |

A strong colony eats about 1,800 drops of nectar a day and can gather 6,000, so a bloom is contested when
it gives less than 6,000 for each colony.

### Accounts

`POST /join` and `POST /login` take a `name` and a `password`, and return a bearer `token`, which
`POST /logout` ends. `POST /password` takes your `old_password` and a `new_password`, ends all of your
tokens, and returns a new one.

**Nobody checks who owns a name or an address.** Whoever joins under it first has it, and an email address
is a name like any other. So ask a student which name is theirs before you enroll it. Case doesn't matter
in a name, and in a path it has to be percent-encoded.

**Instructors are trusted with their students' accounts.** An instructor could sign in with a password
that they set, and act as that student on every meadow. The student finds themselves signed out. Since an
instructor may enroll anyone who has joined, that goes for every account but an instructor's, which
no request can reset. A student who has been given a password should change it with `POST /password`.

### Routes

`GET /meadows` lists your meadows. The routes below are under `/meadows/ID`, and only that meadow's class
can use them.

| Route | Who | Body | What it does |
|-|-|-|-|
| `GET` | The class | | Shows the day, the time of the next, whether it's `closed`, and the settings |
| `PATCH` | Instructor | Any settings | Changes them. `blooms` is replaced whole |
| `POST /students` | Instructor | `name` | Enrolls someone who has joined |
| `DELETE /students/NAME` | Instructor | | Takes out a student who has no hive there |
| `POST /students/NAME/password` | Instructor | `password` | Gives a student a new password, and ends their tokens |
| `GET /students` | The class | | Ranks them by most honey harvested, then least syrup fed. See "Standings" |
| `POST /days` | Instructor | | Passes an extra day now |
| `GET /days?after=0&limit=100` | The class | | Shows each day's nectar, swarms and lost colonies |
| `POST /close` | Instructor | | Closes a season that has reached its last day. Nothing changes afterwards |
| `GET /hives` | The class | | Shows every hive from the outside |
| `POST /hives` | Student | `x`, `y` | Sets out an empty hive |
| `POST /hives/N/colony` | Its keeper | | Installs a starter colony, if you have no bees |
| `POST /hives/N/boxes` | Its keeper | | Adds a box of ten frames |
| `POST /hives/N/feedings` | Its keeper | `syrup` | Pours that many cells of syrup into the feeder |
| `POST /hives/N/harvests` | Its keeper | `frames` | Takes the honey from those frames |
| `POST /hives/N/splits` | Its keeper | `frames`, `into_hive` | Moves them and half the bees to your empty hive |
| `POST /hives/N/inspections` | Its keeper | `frames` | Shows those frames |
| `GET /hives/N/record?after=0&limit=100` | See "Records" | | Shows a page for each day, oldest first. Without `after`, from the first |

A move that the game doesn't allow gets 409, with a code such as `hive_has_bees` in `error`.

A write that repeats an `Idempotency-Key` header within 24 hours is made only once. Each caller may use
2,000 keys in 24 hours. After that, a write with a new key gets 429 and changes nothing. Repeats and writes
with no key don't count, and still work. `/join`, `/login`, `/logout` and `/password` ignore the header.

### Records

Each hive has a page for every day since it was set out. A page covers that day's passing, and then the
moves made on that day. Reading it disturbs no bees.

- `work` is what the keeper did and saw: `starter`, `boxes_added`, `syrup_fed`, `honey_harvested`,
  `split_into`, `split_from`, and `seen`, which has each inspected frame as it was last shown that day.
- `colony` is what really happened: `nectar`, `eggs_laid`, `larvae_lost`, and the workers `gained` and
  `lost` by each cause. It then has what the hive held after the day's moves, or holds now: `eggs`,
  `larvae`, `pupae`, `nurses`, `foragers`, `honey`, `syrup` and `queen`.

Until the season is closed, a student reads only their own records, without `colony`, and gets 403
`not_your_hive` for any other. The instructor reads every record whole, unless they're enrolled in that
meadow at the time, when they read as a student does. Afterwards the whole class reads every record whole.

### Standings

Each student has a `name`, `honey_harvested` and `syrup_fed`. Equal scores go in order of name, ignoring
case. Letters are in Unicode's order, so accented ones fall after z, however they were typed: `ann`, `Bo`,
`Zoe`, `Émile`. An ß counts as ss.

Each also has three totals over their hives on that meadow as they are now, which are 0 if they have no
hive. The totals play no part in the ranking, and reading them disturbs no bees and changes no score.

- `colonies` counts the hives that have bees.
- `workers` counts the nurses and foragers, but no brood.
- `honey_in_comb` counts the cells of honey, even in an empty hive, but no syrup.

The last two would show what's on frames that nobody pulled. So until the season is closed they're left
out for everyone who's enrolled, even from the reader's own row. Afterwards the whole class gets them.

### The season's end

Time stops on the last day. While a meadow is on that day or past it, a starter or a split gets 409
`season_is_over`. Other moves still work, and extending the season allows both again. Starters and splits
that were made earlier still count, even those that an older build allowed after the season's end.

The instructor may then close the season, which opens every record to the class. **Closing can't be
undone.** Every write to the meadow then gets 409 `season_is_closed`, even an inspection, but passwords
can still be reset.

## Looking after the server

It listens on `HOST` and `PORT` (127.0.0.1:8080), and keeps its data in the folder `DATA` (data).
`GET /healthz` needs no token. To add another instructor, start it once with an `INSTRUCTOR_NAME` that
nobody has joined under. An ordinary start changes no password.

**A lost password.** If an instructor forgets theirs, stop the server and start it once like this:

    RESET_INSTRUCTOR_PASSWORD=1 INSTRUCTOR_NAME=prof INSTRUCTOR_PASSWORD='back in again' tmp/main

That sets their password and ends all their tokens, before any request is served. If the name isn't an
instructor's, or the password is missing or one that joining would refuse, the server says why and exits
with 2, and no account is added or changed. Unset the switch afterwards, or every start will reset the
password again. A switch that's 0 or empty is off, and any value but those and 1 stops the start.

**Upgrading.** Data from before hives had records is upgraded at the first start. Its meadows aren't
closed, and its records begin with that day. The older build can't open it afterwards, so take a backup first.

**Disk space.** Past pages are kept on disk, compressed, in DATA/store. The 400,000 pages of 400 hives
over 1,000 days took 13 MB, or 57 MB with all 40 frames of every hive inspected every day. Those hives
were much alike, so allow a few times that. The store also sets aside up to 350 MB there for when the disk
is full (130 to 170 MB in those runs), and its journal of recent changes reached 300 MB.

**Time and memory.** On the largest meadow, of 400 hives and 100 blooms, each of 1,000 days took under
0.3 s, the standings took under 20 ms, and the server used up to 160 MB. slow/full_season.sh plays that
season. Only today's pages are held in memory, but the store's buffers and caches fill as it runs, up to a
share of `STET_MEMORY`. Over 2 million pages of empty hives, the server reached 139 MB, or leveled off near
70 MB with `STET_MEMORY=128M`, and took 47 MB after a restart. One student's 2,000 keyed inspections of all
40 frames added about 18 MB. These figures, and opening an older build's data, were checked by hand.

## What is proved, and what is only tested

A proof covers every input, and a test covers only those that it tries. `stet prove --thorough` checks the
proofs, and `stet test --thorough --scripts` runs the tests. A rule that's marked † is proved of every route
and job, and checked again at every save. The others are proved of the function that does the work, and
it's only tested that the routes send what those return. The proofs don't rule out a panic, which saves
nothing, and they take the store's word for what its tables do.

### Bees and nectar

- **Proved:** A bee starts as an egg, and moves on one stage at a time, only when its time is up. A cell
  holds brood or food but not both, and laying and storing fill only empty cells.
- **Proved:** Swarms aside, a day takes just the old and the starved from the workers, and adds the
  finished pupae. Brood is lost only as a larva with no food or nurse. A colony that dies out loses all of
  its workers and brood.
- **Proved:** Only a grown queen in a fed colony lays, and she stays until it swarms or dies out. A new
  queen takes the time that was set, and needs a larva, except after a swarm.
- **Proved:** Each hive gets its fair share of the blooms that are open and in range, and at most 10 drops
  a forager. No bloom gives more than it has, and rounding a scarce one wastes at most a drop a hive.
- **Proved:** A colony's food changes by just what it gathered and ate, though it loses spare nectar when
  its comb is full, and under a cell as it dies out. It gains no more honey than the nectar left after
  eating, counting under a cell carried from the day before.
- **Only tested:** A queen lays the right number of eggs, food is eaten in the right order, spare nectar
  does get stored as honey, and the oldest starve first.

### Swarms

- **Proved:** A colony swarms just when it has been crowded for 7 days, and its count starts again.
  Exactly half of its workers, rounded down, leave with the queen. Those very bees take the best suitable
  hive in range that earlier swarms left, whenever there is one, and no other hive changes.

### A keeper's moves

- **Proved:** Only its keeper or a passing day changes a hive.† No hive is removed, and their numbers have
  no gaps.† The function that fetches a hive for a move gives it only to its keeper.
- **Proved:** A harvest takes all the honey on the named frames and nothing else. A split keeps every bee
  and cell, and moves half of the workers. An inspection returns just the named frames. None of these
  harms the queen, and each frame that's named counts against the next day's foraging alone. A hive
  refuses these moves, a box or a feeding only for its stated reasons.
- **Only tested:** A starter goes only to those who may have one, and holds what it should. A split moves
  the right frames, a frame is drawn as it is, and the quotas are kept.

### What a student can see

- **Proved:** A move shows no cells but those of the frames that the hive's keeper names in an inspection
  or a harvest, whether in its reply, its refusal or a page's `work`. The list of hives shows none. This
  trusts each route to pass on its real caller and inputs. It doesn't cover a colony's size or queen, how
  long a reply takes, or what a later day gives away.
- **Proved:** Until the season is closed, a student reads only their own records, with no `colony`, and
  gets no `workers` or `honey_in_comb`. Everyone else in the class, and everyone afterwards, gets both
  totals. The standings refuse just outsiders.
- **Only tested:** Moves and the list of hives show no more of a colony's size or queen than they should.
  Classes are kept apart, a record always makes the proved check for outsiders, and those who may read
  `colony` get it. The journal and the class's other pages give away no frame, which is tried over just
  three days, with the instructor enrolled, on two servers that differ in where some syrup is.

### Days and the season

- **Proved:** Days pass one at a time, each with one journal entry, and not after the season's end.† No
  user but the instructor passes one, and the clock passes none while it's paused.† Every hive on that
  meadow lives the day once, and no other meadow's hives change. The journal has the nectar, swarms and
  deaths that really happened.
- **Proved:** Unless new settings pause the clock, they lose no day that's due within the season, and make
  no other due. While the season runs, only a new pace moves the time of the next day.
- **Proved:** While the season is over, no hive gains or loses a worker.† Only its instructor closes it,
  and after that nothing on the meadow changes.†
- **Only tested:** Days pass when they should, through pauses, crashes and restarts. The usual tests try
  only some of the crash test's faults. slow/crash_faults.sh tried all 297, and fails if it tries a
  smaller share than 116 in 189. A season is closed only when it may be, and a late write gets the right
  refusal.

### Records and scores

- **Proved:** A page is filed only as its day ends, just as it stood, and is never changed or removed.†
  Its nurses and foragers are the previous page's, or none for a new hive, plus `gained`, less `lost`.†
  The first page of a hive that's older than the records has nothing to balance with.
- **Proved:** Each day files every hive's page, and opens one with no work on it, which rightly counts the
  day's nectar, lost larvae and workers by each cause. A harvest adds to its `honey_harvested`. Any page
  that's read is a filed one for that hive, or today's, whose nurses and foragers add up to its workers.
- **Proved:** A score starts at 0, and rises by exactly the honey taken from that student's comb on that
  meadow, and the syrup poured into their feeders.† Scores that were saved before this rule was written
  aren't checked again. The standings list every student in order of score and then name, and each total
  is the sum of today's pages for that student's hives.
- **Only tested:** A page's `work` has the moves that were made, and those keep the day's counts. Its
  `eggs_laid` is right, and so is the rest of what it says the hive holds, such as its honey. A record
  leaves out no page, `after` and `limit` work, and the order of names treats case and accents as it
  should.

### The class and its passwords

- **Proved:** Only its instructor changes a meadow's settings, enrolls a student or takes one out, and no
  meadow is removed.† Only its students set out hives, and nobody who has one is taken out.†
- **Proved:** An instructor resets only the password of their own student, and never an instructor's. A
  reset at the start sets at most one, which is an instructor's. The compiler checks that no route or job
  can make that kind of reset, and that only src/accounts.stet and src/recovery.stet set passwords.
- **Only tested:** A name finds just the account that it logs in to, for enrolling, a removal or either
  kind of reset. Changing your password takes the old one. A bad new password is refused, and a good one
  ends the old one and every token, and changes no hive or score. A start resets a password just when it's
  asked to and before it serves, and changes nothing else, and one that's refused adds no account. Signing
  in and the limit on keys work, and a refused request changes nothing, which is the store's job.
