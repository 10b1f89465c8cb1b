# Pavement Survey Merger

An HTTP service that maps survey vans' runs, in either direction, onto a route's linear reference, and merges each lane's runs into one condition line. Where runs overlap the newest wins, or on the same date a preferred one, and an older one shows where that measured nothing. Whatever nobody measured is flagged as a gap. NOTES.md has the rules.

## Running it

    stet build
    ADMIN_NAME=admin ADMIN_PASSWORD='a long secret' tmp/main

It listens on `HOST` (127.0.0.1) and `PORT` (8080), and keeps its data in the folder `DATA` (data).

**Set `STET_MEMORY` to 2,000 MB, plus 10 MB for each 1,000 km of surveyed lane.** For one lane of 2,000 km, that's `STET_MEMORY=2020M`. Without the setting, it may use all of the machine's or the container's memory.

The 2,000 MB is for merging. Two large merges run at once, and the two largest that the limits allow were measured at about 1,100 MB together. The rest is twice what the merged lines take, since they stay in memory. That's with a section every 10 m, so count a lane whose sections and gaps average 1 m as ten times its length.

A district has no share of memory of its own, so one district can fill the server for all: its limits allow 3 GB or more of lines, about 5 GB of marks, and 17 GB of reference points. A real network is far below those sizes.

Data from earlier versions opens as it is, and none of its runs is preferred. Runs from before marks were read have none until they're uploaded again. Those versions refuse it once this version has saved a run, so going back needs a backup.

The admin adds each engineer to a district, and an engineer describes a route and uploads a run:

```sh
api=http://127.0.0.1:8080
log_in() { curl -s $api/login --json "$1" | sed 's/.*"token":"\([^"]*\)".*/Authorization: Bearer \1/'; }

admin=$(log_in '{"name": "admin", "password": "a long secret"}')
curl $api/engineers -H "$admin" --json '{"name": "ann", "password": "another secret", "district": "north"}'

ann=$(log_in '{"name": "ann", "password": "another secret"}')
curl -X PUT $api/routes/A1 -H "$ann" --json \
  '{"start_cm": 0, "end_cm": 10000, "lanes": ["1"], "reference_points": {"km 0": 0, "bridge": 5000}}'

printf 'from_m,to_m,roughness_iri,rutting_mm\n900,890,1.25,4\n890,880,3.5,12.5\n' > run.csv
curl -X PUT $api/runs/june -H "$ann" -F route=A1 -F lane=1 -F direction=reverse \
  -F date=2026-06-01 -F start=bridge -F file=@run.csv

curl $api/routes/A1/condition.csv -H "$ann"
```
```
route,lane,start_cm,end_cm,status,roughness_iri,rutting_mm,survey_date,run
A1,1,0,3000,gap,,,,
A1,1,3000,4000,measured,3.500,12.500,2026-06-01,june
A1,1,4000,5000,measured,1.250,4.000,2026-06-01,june
A1,1,5000,10000,gap,,,,
```

## Correcting or moving a run
A run's name is its own throughout the district. On the same route, an upload under that name is a correction, whatever its lane or date, and replaces the run. On any other route it gets 409 `name_in_use`, with a message that names the run's route, and nothing changes. To move a run to another route, withdraw it first.

## Preferring a run
When a van drives a lane twice in a day, upload the better pass with `-F preferred=true`. It then shows over that date's runs that aren't preferred, whichever was uploaded last, and they still show where it measured nothing. **A run with a later date still wins,** preferred or not.

The field is exactly `true` or `false`, and is `false` if it's left out. So a correction has to say `true` again to stay preferred. Each run has `preferred` in the upload's reply and the list of runs.

## A run's file
It's UTF-8 CSV with a header, and a row for each interval in the order that it was driven. Other columns are ignored.

| Column | Holds |
|-|-|
| `from_m`, `to_m` | The van's chainage in meters, with up to two decimals. It counts up in a `forward` run and down in a `reverse` one. **The first row's `from_m` is at the `start` reference point,** unless a mark says otherwise. An interval is 10 m at most |
| `roughness_iri` | 0 to 100 m/km, with up to three decimals |
| `rutting_mm` | 0 to 1,000 mm, with up to three decimals |
| `reference_point` | Optional. A name is a mark: the van was at that point of the route at the row's `from_m`. A row with blank values can have one |

Where the van measured nothing, leave both values blank, or leave out the row unless it's the first. Below the header, a row whose cells are all empty or only spaces is skipped, and isn't the first row.

Marks keep an odometer's error from growing. Each reading is placed from the last mark before it, or from `start`, and is never stretched or shrunk. If the odometer read long, what lies past the next mark's point is left out. If it read short, an older survey or a gap shows before that point. If the first mark names `start`, the run begins there, and the rows above it are a run-up that isn't shown.

A mark's drift is the distance driven since the last point, less the distance between the two. An upload gets 400 if a mark names no point of the route, isn't further along than the last, or drifts by more than 20 m plus 1% of that distance between them. A change to the route that would make a mark bad gets 409.

A van may drive on for up to 500 m past the end of the route, so long as part of one reading is on it. The rest stays with the run, but is left out of the merged line. A run's `beyond_cm`, in the upload's reply and the list of runs, is how far its readings reach outside the route as it's now described, or 0.

## Requests
| Request | What it does |
|-|-|
| `PUT /routes/:route` | Describes a route, or changes it and merges it again |
| `GET /routes`, `GET /routes/:route`, `DELETE /routes/:route` | Lists, shows and deletes the district's routes |
| `PUT /runs/:name` | Uploads a run, or replaces the one with that name on the same route. The reply's `replaced` says which. Its date can't be before 1970, or in the future |
| `GET /routes/:route/runs`, `GET /runs/:name/file`, `DELETE /runs/:name` | Lists runs, downloads a file as it was sent, and withdraws a run |
| `GET /runs/:name/marks` | A run's marks in the order driven, each with its `point`, `position_cm` and `drift_cm` on the route as it's now described. The upload's reply and the list of runs give their number, as `marks` |
| `GET /routes/:route/lanes` | Each lane's `status` (`merged` or `merging`), and its measured and unmeasured length |
| `GET /routes/:route/lanes/:lane` | A page of sections and gaps. `?limit=` is up to 10,000, and `?from_cm=` takes the last page's `next_cm`. If `revision` differs between pages, start again |
| `GET /routes/:route/condition.csv` | Every lane's sections and gaps. Here and above, `?status=gap` or `?status=measured` keeps just those |
| `POST /routes/:route/merge` | Merges the route again from its stored runs |
| `POST /login`, `POST /logout`, `POST /password` | The last takes `password` and `new_password` |
| `POST /engineers`, `GET /engineers`, `DELETE /engineers/:id` | For the admin |

A change to lanes with over 10,000 readings in all gets 202, and is merged in the background, where districts take turns. Until it is, the lane's line and the route's CSV get 409 `merging`.

### Names in the download
The download is for a spreadsheet. So a route, lane or run whose name would become a number or a date, such as `007`, `1-2` or `2026-06-01`, has a `'` before it. So does a name with a digit and just one stretch of letters, if that's a month, as in `MAR12`, `1-Jun` or `june-2026`. **Only English months are known:** a month's name, its first three letters, or `sept`, in any mix of cases. Pages and lists give names without the `'`.

### Sending a request again
These requests honor an `Idempotency-Key` header, so a repeat with the same key changes nothing:

| Request | What its repeat gets |
|-|-|
| `DELETE /runs/:name` | 204, or 202 while the lane is being merged. A newer run of that name stays |
| `DELETE /routes/:route`, `DELETE /engineers/:id` | 204 |
| `POST /engineers` | 409 `already_done` |

A key belongs to the account that sent it, and is never forgotten, so use a new one for each request. Another of these requests under a used key gets 409 `key_reused`. An account can use 100,000 keys in its whole life, and then a new one gets 429.

Every other request ignores the key, and is done again. So a late retry of an upload is a correction, and one of `PUT /routes/:route` describes the route again.

## What's proved, and what's tested
### Proved
Each rule below holds for every input. The files that are named are in src/. No proof covers these:
- **Reading a request and writing its reply.** That's only tested. It includes a run's file, the form and its `preferred`, a route's description, a query, the JSON and CSV that are sent, and the messages of refusals.
- **That the work gets done.** It's only tested that a good upload, withdrawal or change to a route is saved, and that a waiting lane gets merged. No proof rules out a panic, or running out of time or memory.
- **Stet's libraries,** which are trusted to store the data, say who is signed in, and count a quota.

**Placing readings** (survey.stet, legs.stet). A leg is the part of a run from its start or a mark, to the next mark or the end of the file.
- An interval of up to 10 m that follows the one before is accepted, and kept as it was given.
- In both directions, each reading is placed once, with its values. It's as far from the point that begins its leg as the van had driven since, so drift never carries past a mark.
- A placed reading keeps its length, except that whatever lies past the next mark's point is left out. It never lies outside its leg's points.
- Driving on past the end of the route, with no further mark, changes none of the run's earlier readings, and adds none on the route. That the merged line then stays the same is only tested.

**Checking a run** (marks.stet, run_fit.stet, run_fit_proofs.stet, footprint.stet, route.stet, survey_file.stet). These are about the check's answer. That only runs which pass it are stored is checked at run time.
- A mark is good just if it names a point of the route, is further along than the last, and drifts by no more than 20 m plus 1%. A first mark that names `start` is always good.
- A run with a bad mark doesn't fit its route, and the check finds the first such mark and what's wrong with it.
- Any other run with a known lane and start fits just if part of a reading is on the route, and none goes more than 500 m outside it. What's left out at a mark, or as run-up, doesn't count.
- The `beyond_cm` in the list of runs is the furthest that a reading goes outside the route.
- For a run that was stored before `beyond_cm` was added, its fit and its `beyond_cm` are only tested.

**Merging** (line.stet, inputs.stet)
- A merge uses every run on its lane and no other, each placed from where the route now has its start and marks.
- The sections and gaps are sorted, never overlap, and cover the whole route and nothing outside it.
- A position is in a section just if one of those runs measured it, and is otherwise in a gap. So preferring a run moves no gap.
- A section has the values of one reading that covers all of it, and that reading's run and date.
- Where several runs measured, the latest date wins. On the same date a preferred run wins, and after that the one with the larger upload id. That a later upload gets a larger id is only tested.

**Saving** (main.stet, run_api.stet, marks.stet, recordings.stet, merged.stet, merges.stet, state.stet)
- A run is saved under its name, with the details, readings and marks that were read from its upload.
- An upload never removes or changes a run on another route. Saving a run leaves every other run and its readings as they were, and no request replaces a run with one on another route.
- A run's readings are read back as they were last saved, with nothing of a run that it replaced.
- A run is withdrawn only in the kind of change that can honor `Idempotency-Key`. That a repeat then removes nothing, however much later it comes, is only tested.
- A lane's line is saved and read back just as its merge made it.
- No request leaves a lane's old line in place after changing its route or its runs. Every lane has a line, or is waiting to be merged.
- A merge is saved only if the lane's `revision` hasn't changed since it began. That each change gives the lane a new one is checked at run time.

**Showing** (views.stet, replies.stet, marks.stet, sheet_names.stet)
- An engineer gets the route or the run that they name, if their district has it. That a run's file downloads as it was sent is only tested.
- A run's marks are listed in order, each with its position and drift on the route as it's now described.
- A page has the first of the sections and gaps that were asked for, with their values, run and date. While `revision` stays the same, following `next_cm` skips and repeats none.
- The list of lanes has every lane. A merged lane's measured and unmeasured lengths are those of its whole line, and add up to the route's.
- The download's rows are the sections and gaps that were asked for, in order, for every lane. It's refused only while a lane is being merged. Sending all of those rows is only tested.
- In those rows, each route, lane or run that's found to look like a month with a number has one `'` before it. Any other name is as it was given, with one `'` at most. Finding which names look like a month or a number is only tested.

**Keeping districts apart** (state.stet, run_api.stet, privacy.stet, replies.stet)
- Only an admin changes who is in a district.
- Only a district's engineers change its routes, runs and lines, except that the server gives a waiting lane its line.
- A file counts against its uploader's district.
- Another district's data has no effect on what an engineer gets, or is refused, when they ask for a route, its lanes, a page, a download, or a run's file or marks. The lists of routes and of runs have just their district's own.
- The rule above trusts each handler to pass on the real caller, and says nothing of timing. That other districts have no effect on the lists' order and refusals, or on the replies to changes, is only tested.

### Checked at run time
`State.rules` in src/state_rules.stet refuses any change to the data that breaks one of these:
- A change to a route, a run or a run's recordings removes the lines that it outdates, and gives their lanes new revisions, so that a merge which was under way isn't saved.
- Each lane is either merged or pending, and not both.
- A line is saved or removed whole, and each of its spans begins where the last one ended, from one end of the route to the other.
- Every run fits its route and has no bad mark, and a district's routes and a lane's runs, readings and marks are within their limits.

### Only tested
- src/model.tests compares every page, length, CSV row, mark, `beyond_cm` and `preferred` from the running server with a plain model, through generated uploads, corrections, withdrawals and their repeats, changes to routes and power failures.
- src/engineers.tests covers accounts, and src/routes.tests covers describing a route.
- src/privacy.tests runs the server with and without one district's change, and compares every reply that an outsider gets.
- src/uploads.tests covers bad uploads and dates, and src/overruns.tests covers runs that go past the end.
- src/lines.tests covers pages, lengths and the download.
- src/merging.tests covers finishing a merge after a crash or a disk fault, engineers who act at once, which merges go to the background, and districts taking turns. src/quotas.tests covers quotas.
- src/marked_runs.tests covers marks through the running server, with their refusals, the lane's limit, and a point that's removed during an upload.
- src/preferred_runs.tests covers preferred runs through the running server, with their corrections, refusals and dates.
- src/reused_names.tests covers the refusal of a name that's in use on another route, even when two uploads race for it, and withdrawals that are repeated at once, after faults or years later.
- src/sheet_names.tests covers which names get a `'`, with every spelling of a month and with generated names.
- src/survey_file.tests covers reading a file and its marks, and skipping its empty rows.
- test/upgrade.stet starts the built server on data that the last three versions wrote. That such data keeps its lines, and has no preferred run, is only tested.
- test/restart.stet fills the built server's memory, and starts it again with the same limit.
- test/run.stet takes the longest route and a file of nearly 32 MiB through the built server. `slow/limits.py tmp/main 8081` tries the other limits, in about five minutes, with 4 GB of memory and 8 GB of disk. It also runs ten full passes and the largest merges on the memory that's advised above.
