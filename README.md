# Hives on the Same Meadow

A beekeeping game for a class, served as a JSON API. Today's eggs become foragers weeks later, and
the students' colonies compete for the same short-lived blossoms.

## Running it

    stet build
    INSTRUCTOR_NAME=prof INSTRUCTOR_PASSWORD='a long password' tmp/main

It listens on `HOST` and `PORT` (127.0.0.1:8080), and keeps its data in the folder `DATA` (data).
To add another instructor, start it once with another name.

## A first game

The instructor sets up a meadow and enrolls Ann, who starts a colony and looks in three weeks later.

```sh
post() { curl -s "127.0.0.1:8080$2" ${1:+-H "Authorization: Bearer $1"} --json "$3"; echo; }
field() { python3 -c "import json, sys; print(json.load(sys.stdin)['$1'])"; }

prof=$(post "" /login '{"name": "prof", "password": "a long password"}' | field token)
ann=$(post "" /join '{"name": "ann", "password": "bees on the heath"}' | field token)
meadow=/meadows/$(post $prof /meadows '{"name": "North field", "blooms": [{"name": "willow",
  "place": {"x": 300, "y": 0}, "first_day": 3, "last_day": 20, "drops_per_day": 12000}]}' | field id)
post $prof $meadow/students '{"name": "ann"}'

post $ann $meadow/hives '{"x": 100, "y": 0}'
post $ann $meadow/hives/1/colony '{}'
for day in $(seq 21); do post $prof $meadow/days '{}'; done
post $ann $meadow/hives/1/inspections '{"frames": [2, 6]}' | python3 -m json.tool
post $ann $meadow/hives/1/harvests '{"frames": [6]}'
```

An inspection draws each frame in rows, with `e`, `l` and `p` for an egg, a larva and a pupa, `H` for
honey, `S` for syrup and `.` for an empty cell. Queen cells on a frame mean that the colony is
crowded and may swarm within a week, or is rearing a new queen. NOTES.md has the game's numbers.

## Routes

`POST /join` and `POST /login` take a `name` and a `password`, and return a bearer `token`, which
`POST /logout` ends. `GET /meadows` lists your meadows, and an instructor's `POST /meadows` creates
one from its settings. The rest are under `/meadows/ID`, and only its class can use them.

| Route | Who | Body | What it does |
|-|-|-|-|
| `GET` | The class | | Shows the day, the time of the next, and the settings |
| `PATCH` | Instructor | Any settings | Changes them. `blooms` is replaced whole |
| `POST /students` | Instructor | `name` | Enrolls someone who has joined |
| `GET /students` | The class | | Ranks them by most honey harvested, then least syrup fed |
| `POST /days` | Instructor | | Passes an extra day now |
| `GET /days?after=0&limit=100` | The class | | Shows each day's nectar, swarms and lost colonies |
| `GET /hives` | The class | | Shows every hive from the outside |
| `POST /hives` | Student | `x`, `y` | Sets out an empty hive |
| `POST /hives/N/colony` | Its keeper | | Installs a starter colony, if you have no bees |
| `POST /hives/N/boxes` | Its keeper | | Adds a box of ten frames |
| `POST /hives/N/feedings` | Its keeper | `syrup` | Pours that many cells of syrup into the feeder |
| `POST /hives/N/harvests` | Its keeper | `frames` | Takes the honey from those frames |
| `POST /hives/N/splits` | Its keeper | `frames`, `into_hive` | Moves them and half the bees to your empty hive |
| `POST /hives/N/inspections` | Its keeper | `frames` | Shows those frames |

A move that the game doesn't allow gets 409, with a code such as `hive_has_bees` in `error`. A write
that repeats an `Idempotency-Key` header is made only once.

| Setting | Default | Meaning |
|-|-|-|
| `name` | Required | |
| `blooms` | None | Each has a `name`, `place`, `first_day`, `last_day` and `drops_per_day` |
| `development` | `egg` 3, `larva` 6, `pupa` 12, `nurse` 20, `forager` 20, `queen` 16 | Days in each stage, and to rear a queen, from 1 to 60 |
| `flight_range` | 2000 | How many metres a forager flies |
| `swarm_range` | 1000 | How many metres a swarm flies |
| `season_days` | 180 | The day on which time stops, up to 1000 |
| `seconds_per_day` | 21600 | The real length of a day, up to a week. `null` pauses the clock |

A strong colony eats about 1,800 drops a day and can gather 6,000, so a bloom is contested when it
gives less than 6,000 for each colony.

## How far it's checked

**Proved,** of the game's functions, for every call that returns:

- A bee starts as an egg, and moves on one stage at a time, only when its time there is up. In a day,
  a colony rears no more workers than it had finished pupae, and no more foragers than finished nurses.
- A cell's type lets it hold brood or food but not both. Laying and storing fill only empty cells,
  and a harvest removes only honey, and reports just as much as it removed.
- A swarm is half of its colony's workers, and the colony shrinks by exactly that many. If it settles,
  those very bees arrive, and no third hive changes. A split keeps every bee and every cell.
- A swarm takes a hive with no bees, enough room and within range whenever there is one, and none of
  those is roomier, or as roomy and nearer.
- A bloom gives no more than its daily nectar, and none outside its dates. The colonies' shares add up
  to what the blooms gave, and a scarce bloom is divided in proportion to what each colony asks of it.
- An inspection returns just the frames that were asked for, and a frame looks the same whatever the
  others hold. The function that fetches a hive for a move gives it only to its keeper.

**Checked on every saved change:** only its instructor changes a meadow's settings or enrolls in it,
only its keeper or a passing day changes a hive, and days pass one at a time.

**Only tested:** how foragers spread over the blooms in range, and that each share reaches its own hive;
eating, starving, laying rates, queens and when a colony swarms; the last tie between two hives; the
code that puts a meadow's day together; the routes and what they send; and the clock, through crashes
and restarts. On the largest meadow, of 400 hives and 100 blooms, a day took 0.05 to 0.4 s, and the
server used about 120 MB.
