# Pavement Survey Merger

This is an HTTP service for highway engineers who rate the condition of roads. Survey vans drive each route in both directions, and record its roughness and rutting against their own odometers. An engineer uploads each drive, which is called a run, and the service works out where on the route each reading lies, in centimeters.

It then merges all of a lane's runs into one condition line, which the maintenance planners can download as CSV. Where runs overlap, the one with the latest date shows, and an older one shows where that measured nothing. Whatever nobody measured is flagged as a gap. Each engineer belongs to a district, and sees only that district's routes and runs.

SPEC.md is the owner's brief, and NOTES.md has the rules that this page doesn't give.

## Merging your first run
You need `stet`, and curl 7.82 or later. Build the server and start it, from the project's top folder:

```sh
stet build
ADMIN_NAME=admin ADMIN_PASSWORD='a long secret' tmp/main
```

Leave it running, and do the rest in a second terminal, in the same folder. First, the admin adds the engineer `ann` to the district `north`:

```sh
api=http://127.0.0.1:8080
log_in() { curl -s $api/login --json "$1" | sed 's/.*"token":"\([^"]*\)".*/Authorization: Bearer \1/'; }

admin=$(log_in '{"name": "admin", "password": "a long secret"}')
curl $api/engineers -H "$admin" --json '{"name": "ann", "password": "another secret", "district": "north"}'
```

Ann describes a route that's 100 m long, with one lane and two reference points. Then she uploads a run of two readings, which a van drove in reverse from the bridge:

```sh
ann=$(log_in '{"name": "ann", "password": "another secret"}')
curl -X PUT $api/routes/A1 -H "$ann" --json \
  '{"start_cm": 0, "end_cm": 10000, "lanes": ["1"], "reference_points": {"km 0": 0, "bridge": 5000}}'

printf 'from_m,to_m,roughness_iri,rutting_mm\n900,890,1.25,4\n890,880,3.5,12.5\n' > tmp/run.csv
curl -X PUT $api/runs/june -H "$ann" -F route=A1 -F lane=1 -F direction=reverse \
  -F date=2026-06-01 -F start=bridge -F file=@tmp/run.csv
```

Finally, she downloads the merged line:

```sh
curl $api/routes/A1/condition.csv -H "$ann"
```

It has the two readings just before the bridge, and a gap on each side of them:

```csv
route,lane,start_cm,end_cm,status,roughness_iri,rutting_mm,survey_date,run
A1,1,0,3000,gap,,,,
A1,1,3000,4000,measured,3.500,12.500,2026-06-01,june
A1,1,4000,5000,measured,1.250,4.000,2026-06-01,june
A1,1,5000,10000,gap,,,,
```

## A run's file
A run's file is UTF-8 CSV with a header, and a row for each interval in the order that it was driven. Other columns are ignored.

| Column | Holds |
|-|-|
| `from_m`, `to_m` | The van's chainage in meters, with up to two decimals. It counts up in a `forward` run and down in a `reverse` one. **The first row's `from_m` is at the `start` reference point,** unless a mark says otherwise. An interval is 10 m at most |
| `roughness_iri` | 0 to 100 m/km, with up to three decimals |
| `rutting_mm` | 0 to 1,000 mm, with up to three decimals |
| `reference_point` | Optional. A name is a mark: the van was at that point of the route at the row's `from_m`. A row with blank values can have one |

Where the van measured nothing, leave both values blank, or leave out the row unless it's the first. Below the header, a row whose cells are all empty or only spaces is skipped, and isn't the first row.

**Don't use ditto marks (`"`) in a file.** A quoted cell may hold line endings, so two ditto marks in a notes column make one cell of everything between them. The rows after the one with the first ditto, as far as the one with the second, are swallowed. The upload still succeeds, with fewer `readings`, and an older survey or a gap shows in their place.

### Marks and the end of the route
Marks keep an odometer's error from growing. They divide a run into legs, each of which goes from the run's start or a mark to the next mark or the end of the file. Each reading is placed from the point that begins its leg, and is never stretched or shrunk. If the odometer read long, what lies past the next mark's point is left out. If it read short, an older survey or a gap shows before that point. If the first mark names `start`, the run begins there, and the rows above it are a run-up that isn't shown.

A mark's drift is the distance driven since the last point, less the distance between the two. An upload gets 400 if a mark names no point of the route, isn't further along than the last, or drifts by more than 20 m plus 1% of that distance between them. A change to the route that would make a mark bad gets 409.

A van may drive on for up to 500 m past the end of the route, so long as part of one reading is on it. The rest stays with the run, but is left out of the merged line. A run's `beyond_cm`, in the upload's reply and the list of runs, is how far its readings reach outside the route as it's now described, or 0.

## Correcting or moving a run
A run's name is its own throughout the district. On the same route, an upload under that name is a correction, whatever its lane or date, and replaces the run. On any other route it gets 409 `name_in_use`, with a message that names the run's route, and nothing changes. To move a run to another route, withdraw it first.

## Preferring a run
When a van drives a lane twice in a day, upload the better pass with `-F preferred=true`. It then shows over that date's runs that aren't preferred, whichever was uploaded last, and they still show where it measured nothing. **A run with a later date still wins,** preferred or not.

The field is exactly `true` or `false`, and is `false` if it's left out. So a correction has to say `true` again to stay preferred. Each run has `preferred` in the upload's reply and the list of runs.

## Requests
| Request | What it does |
|-|-|
| `PUT /routes/:route` | Describes a route, or changes it and merges it again |
| `GET /routes`, `GET /routes/:route`, `DELETE /routes/:route` | Lists, shows and deletes the district's routes |
| `PUT /runs/:name` | Uploads a run, or replaces the one with that name on the same route. The reply's `replaced` says which. Its date can't be before 1970, or in the future |
| `GET /routes/:route/runs`, `GET /runs/:name/file`, `DELETE /runs/:name` | Lists runs, downloads a file as it was sent, and withdraws a run |
| `GET /runs/:name/marks` | A run's marks in the order driven, each with its `point`, `position_cm` and `drift_cm` on the route as it's now described. The upload's reply and the list of runs give their number, as `marks` |
| `GET /routes/:route/lanes` | Each lane's `status` (`merged` or `merging`), and its measured and unmeasured length |
| `GET /routes/:route/lanes/:lane` | A page of sections and gaps. `?limit=` is up to 10,000, and `?from_cm=` takes the last page's `next_cm`. If `revision` differs between pages, start again |
| `GET /routes/:route/condition.csv` | Every lane's sections and gaps. Here and above, `?status=gap` or `?status=measured` keeps just those |
| `POST /routes/:route/merge` | Merges the route again from its stored runs |
| `POST /login`, `POST /logout`, `POST /password` | The last takes `password` and `new_password` |
| `POST /engineers`, `GET /engineers`, `DELETE /engineers/:id` | For the admin |

A change to lanes with over 10,000 readings in all gets 202, and is merged in the background, where districts take turns. Until it is, the lane's line and the route's CSV get 409 `merging`.

### Names in the download
The download is for a spreadsheet. So a route, lane or run whose name would become a number or a date, such as `007`, `1-2` or `2026-06-01`, has a `'` before it. So does a name with a digit and just one stretch of letters, if that's a month, as in `MAR12`, `1-Jun` or `june-2026`. **Only English months are known:** a month's name, its first three letters, or `sept`, in any mix of cases. Pages and lists give names without the `'`.

### Sending a request again
These requests honor an `Idempotency-Key` header, so a repeat with the same key changes nothing:

| Request | What its repeat gets |
|-|-|
| `DELETE /runs/:name` | 204, or 202 while the lane is being merged. A newer run of that name stays |
| `DELETE /routes/:route`, `DELETE /engineers/:id` | 204 |
| `POST /engineers` | 409 `already_done` |

A key belongs to the account that sent it, and is never forgotten, so use a new one for each request. Another of these requests under a used key gets 409 `key_reused`. An account can use 100,000 keys in its whole life, and then a new one gets 429.

Every other request ignores the key, and is done again. So a late retry of an upload is a correction, and one of `PUT /routes/:route` describes the route again.

## Looking after a server
The server listens on `HOST` (127.0.0.1) and `PORT` (8080), and keeps all of its data in the folder that `DATA` names (data).

### Backups
**Take backups, since restoring one is the only way to mend damaged storage.** No request can do it. To take one, stop the server with Ctrl-C or SIGTERM, copy its data folder to a new one, and start it again:

```sh
cp -a data backup
```

Keep the copy on another disk, and keep it private, since it has every district's surveys and accounts. To restore it, stop the server, replace the whole folder with the copy, and start the server again:

```sh
mv data data.damaged
cp -a backup data
```

Everything is then as it was when the copy was made. Later uploads and corrections have to be sent again, and an engineer who was removed since has to be removed again.

### Memory
**Set `STET_MEMORY` to 2,000 MB, plus 10 MB for each 1,000 km of surveyed lane.** For one lane of 2,000 km, that's `STET_MEMORY=2020M`. Without the setting, it may use all of the machine's or the container's memory.

The 2,000 MB is for merging. Two large merges run at once, and the two largest that the limits allow were measured at about 1,100 MB together. The rest is twice what the merged lines take, since they stay in memory. That's with a section every 10 m, so count a lane whose sections and gaps average 1 m as ten times its length.

A district has no share of memory of its own, so one district can fill the server for all: its limits allow 3 GB or more of lines, about 5 GB of marks, and 17 GB of reference points. A real network is far below those sizes.

### Upgrading
Data from earlier versions opens as it is. A run from before runs could be preferred isn't preferred, and one from before marks were read has none until it's uploaded again. Versions from before runs could be preferred refuse the data once this one has saved a run, so going back to them needs a backup.

## What's proved, and what's tested
A rule that's proved holds for every input, and `stet prove` checks that. A rule that's only tested is known to hold for the inputs that `stet test --scripts` tries.

### The four rules of SPEC.md
All four are proved, from the readings that were read out of a file to the rows of a page or a download. Reading the file, and sending those rows as JSON or CSV, are only tested. That a merge isn't saved once its lane has changed again rests on a check at run time, which is described below.

1. **A lane's sections are sorted and never overlap.** The same goes for its gaps.
2. **Every position on a route is in a section or a gap.** It's in a section just if one of the lane's runs measured it, and nothing outside the route is in either.
3. **The later survey date wins.** On the same date a preferred run wins, and after that the one with the larger upload id. That a later upload gets a larger id is only tested.
4. **A reading keeps its length when it's placed, in either direction.** The one exception is that whatever lies past the next mark's point is left out. The merge may then show just part of a reading, where a newer one covers the rest or the route ends.

### What else is proved
- **Each reading lands where the van took it.** It's as far from the point that begins its leg as the van had driven since, so drift never carries past a mark. Driving on past the end of the route, with no further mark, moves none of the earlier readings.
- **Marks and overruns are judged as this page says.** That covers which marks are bad, the 500 m limit, and the `beyond_cm` and drifts that are listed. For a run that was stored before `beyond_cm` was added, its fit and its `beyond_cm` are only tested.
- **A line is made from its lane's runs and no others.** Each section has the values, run and date of one reading. Runs and lines are read back as they were saved, with nothing of a run that was replaced.
- **No request leaves a line in place after changing its route or its runs.** Every lane has a line, or is waiting to be merged.
- **An upload never removes or changes a run on another route.** A run is withdrawn only in the kind of change that can honor `Idempotency-Key`. That a repeat then removes nothing is only tested.
- **Pages and downloads have the sections and gaps that were asked for.** While `revision` stays the same, following `next_cm` skips and repeats none. A lane's measured and unmeasured lengths add up to the route's.
- **A name that's found to look like a month with a number gets one `'` in the download.** Finding those names is only tested.
- **Only a district's engineers change its routes, runs and lines,** except that the server gives a waiting lane its line. Only an admin changes who is in a district, and a file counts against its uploader's district.
- **Another district's data has no effect on what an engineer gets** when they ask for a route, its lanes, a page, a download, or a run's file or marks. The lists of routes and of runs have just their district's own. This trusts each handler to pass on the real caller, and says nothing of timing. That other districts have no effect on the lists' order and refusals, or on the replies to changes, is only tested.

The proofs trust Stet's libraries to store the data, say who is signed in, and count a quota. None of them rules out a panic, or running out of time or memory.

### What's checked on every change
The server refuses to save any change to its data that would break one of these rules, which are in src/state_rules.stet:
- Every run fits its route and has no bad mark.
- A change to a route or a run gives its lanes new revisions, so that a merge which was under way isn't saved.
- Each lane is either merged or waiting, and not both. A line is saved or removed whole, and covers its route from end to end.
- A district's routes, and a lane's runs, readings and marks, are within their limits.

### What's only tested
- **Reading requests and writing replies.** That includes a run's file and form, a route's description, queries, the messages of refusals, accounts, quotas, and that a run's file downloads as it was sent. Each subject has its own .tests file in src/. In src/model.tests, the running server is compared with a plain model, through generated uploads, corrections, withdrawals, changes to routes and power failures.
- **That the work gets done.** The tests check that good changes are saved, that a waiting lane gets merged after a crash or a disk fault, that districts take turns, and that engineers can act at once.
- **Backups, upgrades and memory.** The scripts in test/ run the built server. They restore a backup, open data from three earlier versions, restart with full memory, and upload a file of nearly 32 MiB to the longest route.
- **The other limits, and the advice on memory.** `slow/limits.py tmp/main 8081` tries those. It takes about five minutes, 4 GB of memory and 8 GB of disk, so `stet test` doesn't run it.
