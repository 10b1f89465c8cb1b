# Pavement Survey Merger

An HTTP service that maps survey vans' runs, in either direction, onto a route's linear reference, and merges each lane's runs into one condition line. Where runs overlap the newest wins, and whatever nobody measured is flagged as a gap. NOTES.md has the rules and the open questions.

## Running it

    stet build
    ADMIN_NAME=admin ADMIN_PASSWORD='a long secret' tmp/main

It listens on `HOST` (127.0.0.1) and `PORT` (8080), and keeps its data in the folder `DATA` (data). The admin adds each engineer to a district, and an engineer describes a route and uploads a run:

```sh
api=http://127.0.0.1:8080
log_in() { curl -s $api/login --json "$1" | sed 's/.*"token":"\([^"]*\)".*/Authorization: Bearer \1/'; }

admin=$(log_in '{"name": "admin", "password": "a long secret"}')
curl $api/engineers -H "$admin" --json '{"name": "ann", "password": "another secret", "district": "north"}'

ann=$(log_in '{"name": "ann", "password": "another secret"}')
curl -X PUT $api/routes/A1 -H "$ann" --json \
  '{"start_cm": 0, "end_cm": 10000, "lanes": ["1"], "reference_points": {"km 0": 0, "bridge": 5000}}'

printf 'from_m,to_m,roughness_iri,rutting_mm\n900,890,1.25,4\n890,880,3.5,12.5\n' > run.csv
curl -X PUT $api/runs/june -H "$ann" -F route=A1 -F lane=1 -F direction=reverse \
  -F date=2026-06-01 -F start=bridge -F file=@run.csv

curl $api/routes/A1/condition.csv -H "$ann"
```
```
route,lane,start_cm,end_cm,status,roughness_iri,rutting_mm,survey_date,run
A1,1,0,3000,gap,,,,
A1,1,3000,4000,measured,3.500,12.500,2026-06-01,june
A1,1,4000,5000,measured,1.250,4.000,2026-06-01,june
A1,1,5000,10000,gap,,,,
```

## A run's file
It's UTF-8 CSV with a header, and a row for each interval in the order that it was driven. Other columns are ignored.

| Column | Holds |
|-|-|
| `from_m`, `to_m` | The van's chainage in meters, with up to two decimals. It counts up in a `forward` run and down in a `reverse` one. **The first row's `from_m` is at the `start` reference point.** An interval is 10 m at most |
| `roughness_iri` | 0 to 100 m/km, with up to three decimals |
| `rutting_mm` | 0 to 1,000 mm, with up to three decimals |

Where the van measured nothing, leave both values blank, or leave out the row unless it's the first.

## Requests
| Request | What it does |
|-|-|
| `PUT /routes/:route` | Describes a route, or changes it and merges it again |
| `GET /routes`, `GET /routes/:route`, `DELETE /routes/:route` | Lists, shows and deletes the district's routes |
| `PUT /runs/:name` | Uploads a run, or replaces the one with that name. The reply's `replaced` says which |
| `GET /routes/:route/runs`, `GET /runs/:name/file`, `DELETE /runs/:name` | Lists runs, downloads a file as it was sent, and withdraws a run |
| `GET /routes/:route/lanes` | Each lane's `status` (`merged` or `merging`), and its measured and unmeasured length |
| `GET /routes/:route/lanes/:lane` | A page of sections and gaps. `?limit=` is up to 10,000, and `?from_cm=` takes the last page's `next_cm`. If `revision` differs between pages, start again |
| `GET /routes/:route/condition.csv` | Every lane's sections and gaps. Here and above, `?status=gap` or `?status=measured` keeps just those |
| `POST /routes/:route/merge` | Merges the route again from its stored runs |
| `POST /login`, `POST /logout`, `POST /password` | The last takes `password` and `new_password` |
| `POST /engineers`, `GET /engineers`, `DELETE /engineers/:id` | For the admin |

A change to lanes with over 10,000 readings in all gets 202, and is merged in the background, where districts take turns. Until it is, the lane's line and the route's CSV get 409 `merging`.

## What's proved, and what's tested
**Proved,** for every input, in src/survey.stet and src/line.stet:
- Each recorded reading is mapped once, to the place that the van had driven to, with its values and the length of its interval, in both directions.
- A merge's sections and gaps are sorted, never overlap, and leave out no position of the route.
- A section has the values of a reading that covers all of it, and no survey with a later date measured any part of it. No survey measured any part of a gap.

**Checked on every change to the data,** in src/state.stet: a change to a run or a route removes the lines that it outdates and leaves their merges pending, a merge that was overtaken isn't saved, a saved line's pieces reach from one end of its route to the other, and an engineer changes only their own district's routes and runs.

**Only tested:** reading the file and the form, finding a lane's runs and their reference points, storing a line and showing it as JSON or CSV, keeping districts from reading each other's data, districts taking turns, and finishing a merge after a crash or a disk fault. test/run.stet takes the longest route through the built server, and `slow/limits.py tmp/main 8081` tries the other limits, in about a minute and 1 GB of memory.
