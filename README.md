# Hives on the Same Meadow

A beekeeping game for a class, served as a JSON API. Today's eggs become foragers weeks later, and
the students' colonies compete for the same short-lived blossoms.

## Running it

    stet build
    INSTRUCTOR_NAME=prof INSTRUCTOR_PASSWORD='a long password' tmp/main

It listens on `HOST` and `PORT` (127.0.0.1:8080), and keeps its data in the folder `DATA` (data).
To add another instructor, start it once with a name that nobody has joined under. An ordinary start
changes no password. If an instructor forgets theirs, stop the server and start it once like this:

    RESET_INSTRUCTOR_PASSWORD=1 INSTRUCTOR_NAME=prof INSTRUCTOR_PASSWORD='back in again' tmp/main

That sets their password and ends all their tokens, before any request is served. If the name isn't an
instructor's, or the password is missing or one that joining would refuse, the server says why and exits
with 2, and no account is added or changed. Unset the switch afterwards, or every start will reset the
password again. A switch that's 0 or empty is off, and any other value stops the start.

Data from before hives had records is upgraded at the first start. Its meadows aren't closed, and its
records begin with that day. The older build can't open it afterwards, so take a backup first.

## A first game

The instructor sets up a meadow and enrolls Ann, who starts a colony and looks in three weeks later.

```sh
post() { curl -s "127.0.0.1:8080$2" ${1:+-H "Authorization: Bearer $1"} --json "$3"; echo; }
field() { python3 -c "import json, sys; print(json.load(sys.stdin)['$1'])"; }

prof=$(post "" /login '{"name": "prof", "password": "a long password"}' | field token)
ann=$(post "" /join '{"name": "ann", "password": "bees on the heath"}' | field token)
meadow=/meadows/$(post $prof /meadows '{"name": "North field", "blooms": [{"name": "willow",
  "place": {"x": 300, "y": 0}, "first_day": 3, "last_day": 20, "drops_per_day": 12000}]}' | field id)
post $prof $meadow/students '{"name": "ann"}'

post $ann $meadow/hives '{"x": 100, "y": 0}'
post $ann $meadow/hives/1/colony '{}'
for day in $(seq 21); do post $prof $meadow/days '{}'; done
post $ann $meadow/hives/1/inspections '{"frames": [2, 6]}' | python3 -m json.tool
post $ann $meadow/hives/1/harvests '{"frames": [6]}'
```

An inspection draws each frame in rows, with `e`, `l` and `p` for an egg, a larva and a pupa, `H` for
honey, `S` for syrup and `.` for an empty cell. Queen cells on a frame mean that the colony is
crowded and may swarm within a week, or is rearing a new queen. NOTES.md has the game's numbers.

## Routes

`POST /join` and `POST /login` take a `name` and a `password`, and return a bearer `token`, which
`POST /logout` ends. `POST /password` takes your `old_password` and a `new_password`, ends all of your
tokens, and returns a new one. `GET /meadows` lists your meadows, and an instructor's `POST /meadows`
creates one from its settings. The rest are under `/meadows/ID`, and only its class can use them.

| Route | Who | Body | What it does |
|-|-|-|-|
| `GET` | The class | | Shows the day, the time of the next, whether it's `closed`, and the settings |
| `PATCH` | Instructor | Any settings | Changes them. `blooms` is replaced whole |
| `POST /students` | Instructor | `name` | Enrolls someone who has joined |
| `DELETE /students/NAME` | Instructor | | Takes out a student who has no hive there |
| `POST /students/NAME/password` | Instructor | `password` | Gives a student a new password, and ends their tokens |
| `GET /students` | The class | | Ranks them by most honey harvested, then least syrup fed. See "Standings" |
| `POST /days` | Instructor | | Passes an extra day now |
| `GET /days?after=0&limit=100` | The class | | Shows each day's nectar, swarms and lost colonies |
| `POST /close` | Instructor | | Closes a season that has reached its last day. Nothing changes afterwards |
| `GET /hives` | The class | | Shows every hive from the outside |
| `POST /hives` | Student | `x`, `y` | Sets out an empty hive |
| `POST /hives/N/colony` | Its keeper | | Installs a starter colony, if you have no bees |
| `POST /hives/N/boxes` | Its keeper | | Adds a box of ten frames |
| `POST /hives/N/feedings` | Its keeper | `syrup` | Pours that many cells of syrup into the feeder |
| `POST /hives/N/harvests` | Its keeper | `frames` | Takes the honey from those frames |
| `POST /hives/N/splits` | Its keeper | `frames`, `into_hive` | Moves them and half the bees to your empty hive |
| `POST /hives/N/inspections` | Its keeper | `frames` | Shows those frames |
| `GET /hives/N/record?after=0&limit=100` | See "Records" | | Shows a page for each day, oldest first. Without `after`, from the first |

**Nobody checks who owns a name or an address.** Whoever joins under it first has it, and an email address
is a name like any other. So ask a student which name is theirs before you enroll it. Case doesn't matter
in a name, and in a path it has to be percent-encoded.

**Instructors are trusted with their students' accounts.** An instructor could sign in with a password
that they set, and act as that student on every meadow. The student finds themselves signed out. Since an
instructor may enroll anyone who has joined, that goes for every account but an instructor's, which
no request can reset. A student who has been given a password should change it with `POST /password`.

While a meadow is on its last day or past it, a starter or a split gets 409 `season_is_over`. Other moves
still work, and extending the season allows both again. Starters and splits that were made earlier still
count, even those that an older build allowed after the season's end.

A move that the game doesn't allow gets 409, with a code such as `hive_has_bees` in `error`. A write
that repeats an `Idempotency-Key` header within 24 hours is made only once. Each caller may use 2,000
keys in 24 hours. After that, a write with a new key gets 429 and changes nothing, while repeats and
writes with no key still work. `/join`, `/login`, `/logout` and `/password` ignore the header.

| Setting | Default | Meaning |
|-|-|-|
| `name` | Required | |
| `blooms` | None | Each has a `name`, `place`, `first_day`, `last_day` and `drops_per_day` |
| `development` | `egg` 3, `larva` 6, `pupa` 12, `nurse` 20, `forager` 20, `queen` 16 | Days in each stage, and to rear a queen, from 1 to 60 |
| `flight_range` | 2000 | How many metres a forager flies |
| `swarm_range` | 1000 | How many metres a swarm flies |
| `season_days` | 180 | The day on which time stops, up to 1000 |
| `seconds_per_day` | 21600 | The real length of a day, up to a week. `null` pauses the clock |

A strong colony eats about 1,800 drops a day and can gather 6,000, so a bloom is contested when it
gives less than 6,000 for each colony.

## Records

Each hive has a page for every day since it was set out. A page covers that day's passing, and then the
moves made on that day. Reading it disturbs no bees.

- `work` is what the keeper did and saw: `starter`, `boxes_added`, `syrup_fed`, `honey_harvested`,
  `split_into`, `split_from`, and `seen`, which has each inspected frame as it was last shown that day.
- `colony` is what really happened: `nectar`, `eggs_laid`, `larvae_lost`, and the workers `gained` and
  `lost` by each cause. It then has what the hive held after the day's moves, or holds now: `eggs`,
  `larvae`, `pupae`, `nurses`, `foragers`, `honey`, `syrup` and `queen`.

| Reader | Until the season is closed | Afterwards |
|-|-|-|
| The instructor, unless enrolled | Every record, whole | Every record, whole |
| A student, or an enrolled instructor | Their own, without `colony`. Others get 403 `not_your_hive` | Every record, whole |

Closing can't be undone. Every write to the meadow then gets 409 `season_is_closed`, even an inspection,
but passwords can still be reset.

**Disk space.** Past pages are kept on disk, compressed, in DATA/store. The 400,000 pages of 400 hives
over 1,000 days took 13 MB, or 57 MB with all 40 frames of every hive inspected every day. Those hives
were much alike, so allow a few times that. The store also sets aside up to 350 MB there for when the disk
is full (130 to 170 MB in those runs), and its journal of recent changes reached 300 MB.

## Standings

Each student has a `name`, `honey_harvested` and `syrup_fed`, and three totals over their hives on that
meadow as they are now. The totals play no part in the ranking, and reading them disturbs no bees.

Equal scores go in order of name, ignoring case. Letters are in Unicode's order, so accented ones fall
after z, however they were typed: `ann`, `Bo`, `Zoe`, `Émile`. An ß counts as ss.

| Total | What it counts | Who gets it |
|-|-|-|
| `colonies` | Hives that have bees | The class |
| `workers` | Nurses and foragers, but no brood | Those who read every record whole |
| `honey_in_comb` | Cells of honey, even in an empty hive, but no syrup | Those who read every record whole |

So until the season is closed, only an instructor who isn't enrolled gets the last two, since they would
show a student what's on frames that nobody pulled. Afterwards the whole class gets them.

## How far it's checked

The proofs cover every call that returns, so they don't rule out a panic, which saves nothing. They
take the store's word for what its tables do.

**Proved of the function that passes a day,** as far as the hives and the journal entry that it saves:

- A bee starts as an egg, and moves on one stage at a time, only when its time there is up.
- Every hive on the meadow lives that day once, with the blooms of that date, and no other meadow's
  hives change.
- Each hive gets its own share of every bloom, by the rules in NOTES.md. A bloom gives no more than its
  daily nectar, and none outside its dates. Nobody gets nectar from out of range, or over 10 drops a
  forager, and rounding a scarce bloom's shares wastes at most a drop for each hive.
- A colony's workers are exactly yesterday's, less the old and the starved, plus the finished pupae.
  Brood is lost only as a larva with no food or nurse, or when the colony dies out, and new brood is
  always an egg.
- Eggs are laid only by a grown queen in a colony that has enough to eat. She stays until it swarms or
  dies out. A new queen takes the time that was set, and needs a larva, except after a swarm.
- A colony's food changes by just what it gathered and ate. It loses only spare nectar when its comb is
  full, or under a cell as it dies out. It gains no more honey than the nectar left after eating,
  counting under a cell carried from the day before.
- A colony swarms just when it has been crowded for 7 days, and loses exactly half of its workers,
  rounded down. They take the best suitable hive within the swarm range that earlier swarms left,
  whenever there is one. Those very bees arrive with the queen, and no other hive changes.
- The journal has the nectar that was really taken, and just the swarms and deaths that happened.
- Every hive's page is filed as it stood, and its new page has no work on it.
- Each hive's new page rightly counts its nectar, its lost larvae, and the workers that emerged, starved,
  died of old age, died out, or left or came with a swarm. A swarm changes none of the other counts in
  either hive, and its old colony's crowded days start again from none.

**Proved of a keeper's moves:**

- A cell's type lets it hold brood or food but not both, and laying and storing fill only empty cells.
- A harvest takes all the honey on the named frames and nothing else, and adds it to what today's page
  already has. A split keeps every bee and every cell, and moves half of the workers. An inspection
  returns just the frames that were asked for.
- Each frame that a harvest, a split or an inspection names counts against the next day's foraging, and
  no later day's. None of those moves harms the queen.
- A hive refuses a box, a feeding, a harvest, a split or an inspection only for its stated reasons.
  The function that fetches a hive for a move gives it only to its keeper.
- A move shows the cells of only those frames that the keeper names in an inspection or a harvest. That
  goes for its reply, its refusal and the `work` that it leaves on a page. The list of hives shows no
  cells. This proof, in src/privacy.stet, doesn't cover a colony's size or its queen, how long a reply
  takes, or what a later day gives away. It trusts each route to pass on its real caller and inputs.

**Proved of the function that reads a record:** until the season is closed, it gives a student only their
own hives' pages, with no `colony`. Each page that it returns is one that was filed for that hive, or else
today's, whose nurses and foragers add up to the hive's workers. It also refuses outsiders. The check for
that is proved, but that it's always made is only tested.

**Proved of the function that makes the standings:** it refuses just outsiders, and lists every student
with their score, more honey first, then less syrup, and then by name. Each total is exactly the sum of
today's pages for that student's own hives on that meadow. Until the season is closed it gives nobody who's
enrolled any `workers` or `honey_in_comb`, and otherwise it always gives both. A page's own count of honey
is only tested, and so is how the library's key for a name treats case and accents.

**Proved of the function that changes the settings:** unless it pauses the clock, it loses no day that's
due within the season, and makes no other day due. While the season runs, only a new pace moves the time
of the next day.

**Proved of the function that saves a student's reset:** it sets only the password of someone who is
enrolled in a meadow that the caller teaches, and who isn't an instructor.

**Proved of the function that saves a reset at the start:** it sets at most one password, which is an
instructor's. That it finds the one who was named is only tested. Only src/recovery.stet may use the
permission that this takes, and the compiler checks that no route or job reaches it. Only that file and
src/accounts.stet may set a password.

**Proved of every route and job,** and also checked on every saved change:

- Only its instructor changes a meadow's settings, enrolls a student or takes one out, and only its keeper
  or a passing day changes a hive. No meadow or hive is removed, and hives are numbered with no gaps.
- A hive is set out only by a student of its meadow, and nobody who has a hive there is taken out. So
  every hive's keeper is enrolled.
- Days pass one at a time, each with one journal entry, and not after the season's end. No user but its
  instructor passes a meadow's day, and the clock passes none while it's paused.
- While a season is over, none of its hives gains or loses a worker. So no student's `colonies` or
  `workers` changes.
- A score starts at 0. It rises by exactly the honey that a move takes from that student's comb on that
  meadow, and the syrup that it pours into their feeders. A passing day doesn't change it. Scores that
  were saved before this rule was written aren't checked again.
- The books balance: a page's nurses and foragers are the previous page's, or none for a new hive, plus
  `gained`, less `lost`. The first page of a hive that's older than the records has nothing to balance with.
- A page is filed only as its day ends, just as it stood, and is never changed or removed.
- Only its instructor closes a season. After that the meadow's settings, class, hives, scores, journal
  and pages never change.

**Only tested:**

- How many eggs are laid, which food is eaten first, that spare nectar is stored as honey, that the
  oldest starve first, who may have a starter colony and what it holds, and which frames a split moves.
- That the clock and the instructor pass days when they should, through pauses, crashes and restarts. The gate
  tries only some of the crash test's faults. slow/crash_faults.sh tried all 297, and fails if it tries
  a smaller share than 116 in 189.
- That enrolling, a reset or a removal finds just the account that the name logs in to.
- That changing your own password takes the old one. Which new passwords are refused, and that a new one
  ends the old one and every token, and changes no hive or score.
- That a start resets a password just when it's asked to and before it serves, that it changes nothing
  else, and that one that's refused adds no account.
- That a page's `work` has the moves that were made, and that those moves keep the day's counts. Its
  `eggs_laid`, and what it says the hive holds, apart from the total of its workers.
- That the moves and the list of hives show no more of a colony's size or its queen than they should.
- That a record leaves out no page, `after` and `limit`, and that those who may read `colony` are sent it.
- When a season may be closed, and which refusal a write gets once it's over or closed.
- That a refused request changes nothing, which is the store's job.
- Signing in, the quotas, the limit on keys, keeping classes apart, how a frame is drawn, and that the
  routes send what the proved functions return.
- That the journal and the class's other pages don't give away a hive's frames. Two servers whose hives
  differ only in where the syrup is have to send the class the same bytes, over a three-day season. The
  instructor is enrolled for that test.

On the largest meadow, of 400 hives and 100 blooms, each of 1,000 days took under 0.3 s, and the server
used up to 160 MB. slow/full_season.sh plays that season. Only today's pages are held in memory, but the
store's buffers and caches fill as it runs, up to a share of `STET_MEMORY`. Over 2 million pages of empty
hives, the server reached 139 MB, or leveled off near 70 MB with `STET_MEMORY=128M`, and took 47 MB after
a restart. One student's 2,000 keyed inspections of all 40 frames added about 18 MB. The standings of 100
students and 400 hives took under 20 ms. Those figures, and opening an older build's data, were checked
by hand.
