# Reviews

## 2027-01-07, at b953b54
One small bug was found. No merged line was wrong, no district saw another's data, and no crash lost an upload.

### Bug: a name with a month in it gets no `'` in the download
- **Input:** describe the route `MAR12` from 0 to 1,000 cm, with the lane `1-Jun` and the point `west` at 0. Upload the run `june-2026`, forward from `west` on 2026-06-01, with the row `0,10,1,1`. Get `/routes/MAR12/condition.csv`.
- **Right answer:** `'MAR12`, `'1-Jun` and `'june-2026`. NOTES.md says that a route, lane or run whose name would become a number or a date has a `'` before it. A spreadsheet turns these into dates, so the planners lose the name, and `june-2026` is a likely one for a run. No spreadsheet was at hand, but `stet doc csv.Writer.for_people` says that `MAR12` is read as a date.
- **What it did:** `MAR12,1-Jun,0,1000,measured,1.000,1.000,2026-06-01,june-2026`. `Jan-26` and `sept-1` get no `'` either, while `007`, `1-2` and `2026-06-01` do.

### For the owner to decide
These look deliberate, or are left open, but could hurt a user. Each was tried.
1. **Should a preferred run beat a later date?** In the ticket's case 1, date `back` 2026-06-02, and it hides the preferred `out` wherever both measured. SPEC.md asks for that, but the ticket gives no exception for dates. It's the open question in NOTES.md.
2. **Should reusing a run's name on another route be refused?** One engineer uploads `june` to A1, and a colleague uploads their own `june` to B2. The first run is gone, and A1 is one gap. The only sign is `"replaced": true`, in the colleague's reply.
3. **Should a late retry undo a correction?** Upload a run, correct it, and send the first request again. The wrong values are back, even if both copies have the same `Idempotency-Key`.
4. **Should a misspelled name be refused?** `Preferred=true` and `prefered=true` get 200, and the run isn't preferred. A column headed `reference point` is ignored, so the run is placed without its marks. Only `"preferred": false` or `"marks": 0` in the reply shows it.
5. **Should each district have a share of memory?** With `STET_MEMORY=96M`, one district's 60 runs of 200 km got another district's upload refused with 507.
6. **Should README.md's advice on memory allow for a merge?** It says to give twice what the lines take. A 2,000 km lane's line takes 10 MB, but with `STET_MEMORY=128M` its sixth full pass got 202, and the lane stayed `merging`. After four more passes and 95 s of retries, the route's download still got 409. With 256M, all ten passes merged.

### What was tried
All of it was on the built server.
- The ticket's cases 1 to 6, and bad forms of `preferred`. An empty file part with no file name, as a browser sends when no file is chosen, counts as leaving the field out.
- 22,000 random uploads, corrections, withdrawals, changes to routes and kills, against a model written for this review. They had marks, run-ups, tied dates and preferred runs, and every page, CSV row, mark and refusal's status agreed.
- Odd numbers, dates, headings, quotes, empty rows and queries, and the edges of the 500 m limit and of the dates.
- Another district, the admin, a stranger and a removed engineer.
- Eight callers at once with twelve kills while busy, a withdrawal during a download, and one district's merge behind another's backlog.
- A stored file cut short (its download gets 503, and the line stays), a linked data folder, and a second server on the same folder.
- Files of 32 MiB in many shapes, each read in under 2 s. A route with 32,000 runs and 1.6 million marks, and one with 54 million sections, which merges again in 25 s. 1,520 runs stored by the version from before `beyond_cm`.

A full disk wasn't tried.
