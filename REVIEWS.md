# Reviews

Each review describes the program as it was then. Both bugs have since been fixed, as have points 2, 6 and 7. The owner settled the other points as they were built, and NOTES.md has those rules.

## 2027-01-07, at b953b54
One small bug was found. No merged line was wrong, no district saw another's data, and no crash lost an upload.

### Bug: a name with a month in it gets no `'` in the download
- **Input:** describe the route `MAR12` from 0 to 1,000 cm, with the lane `1-Jun` and the point `west` at 0. Upload the run `june-2026`, forward from `west` on 2026-06-01, with the row `0,10,1,1`. Get `/routes/MAR12/condition.csv`.
- **Right answer:** `'MAR12`, `'1-Jun` and `'june-2026`. NOTES.md says that a route, lane or run whose name would become a number or a date has a `'` before it. A spreadsheet turns these into dates, so the planners lose the name, and `june-2026` is a likely one for a run. No spreadsheet was at hand, but `stet doc csv.Writer.for_people` says that `MAR12` is read as a date.
- **What it did:** `MAR12,1-Jun,0,1000,measured,1.000,1.000,2026-06-01,june-2026`. `Jan-26` and `sept-1` get no `'` either, while `007`, `1-2` and `2026-06-01` do.

### For the owner to decide
These look deliberate, or are left open, but could hurt a user. Each was tried.
1. **A later date beats a preferred run,** as SPEC.md asks. The owner has settled that.
2. **Should reusing a run's name on another route be refused?** One engineer uploads `june` to A1, and a colleague uploads their own `june` to B2. The first run is gone, and A1 is one gap. The only sign is `"replaced": true`, in the colleague's reply.
3. **Should a late retry undo a correction?** Upload a run, correct it, and send the first request again. The wrong values are back, even if both copies have the same `Idempotency-Key`.
4. **Should a misspelled name be refused?** `Preferred=true` and `prefered=true` get 200, and the run isn't preferred. A column headed `reference point` is ignored, so the run is placed without its marks. Only `"preferred": false` or `"marks": 0` in the reply shows it.
5. **Should each district have a share of memory?** With `STET_MEMORY=96M`, one district's 60 runs of 200 km got another district's upload refused with 507.
6. **Should README.md's advice on memory allow for a merge?** It says to give twice what the lines take. A 2,000 km lane's line takes 10 MB, but with `STET_MEMORY=128M` its sixth full pass got 202, and the lane stayed `merging`. After four more passes and 95 s of retries, the route's download still got 409. With 256M, all ten passes merged.

### What was tried
All of it was on the built server.
- The ticket's cases 1 to 6, and bad forms of `preferred`. An empty file part with no file name, as a browser sends when no file is chosen, counts as leaving the field out.
- 22,000 random uploads, corrections, withdrawals, changes to routes and kills, against a model written for this review. They had marks, run-ups, tied dates and preferred runs, and every page, CSV row, mark and refusal's status agreed.
- Odd numbers, dates, headings, quotes, empty rows and queries, and the edges of the 500 m limit and of the dates.
- Another district, the admin, a stranger and a removed engineer.
- Eight callers at once with twelve kills while busy, a withdrawal during a download, and one district's merge behind another's backlog.
- A stored file cut short (its download gets 503, and the line stays), a linked data folder, and a second server on the same folder.
- Files of 32 MiB in many shapes, each read in under 2 s. A route with 32,000 runs and 1.6 million marks, and one with 54 million sections, which merges again in 25 s. 1,520 runs stored by the version from before `beyond_cm`.

A full disk wasn't tried.

## 2027-01-07, second review, at def9846
It looked where the first didn't. One small bug was found, and no merged line was wrong. The code hasn't changed since the first review, so its bug and questions still stand.

### Bug: a district's 100,001st file gets 507, and not 403
- **Input:** upload 100,000 runs to one district, each with the row `0,10,1,1`, spread over its routes. Upload one more, under a new name.
- **Right answer:** 403 `over_quota`. NOTES.md gives that for an upload that would take its district past its room for files, which is "100,000 files of 1 GiB in all". The only 507 in NOTES.md is for a server whose memory is full.
- **What it did:** 507, with `{"error":"too_many_files","message":"too_many_files"}`. Nothing was lost: a correction and another district's upload still worked, and withdrawing a run made room.

### For the owner to decide
Each was tried. The numbers go on from the first review's.

7. **Should a repeated withdrawal remove a newer run?** Ann sends `DELETE /runs/june` with an `Idempotency-Key`, a colleague uploads a new `june`, and Ann's client sends the same request again. It gets 204, and the colleague's run and file are gone. `DELETE /routes/:route` does honor the key, and leaves a newer route alone. README.md promises neither. This goes with question 3.
8. **Should a run with damaged readings be mendable from its file?** With the server stopped, one bit was flipped in `store/*.table`. The server started, and the line was right until the route was merged again. From then on the lane stayed `merging`, and the route's download got 409 "Try again shortly". Correcting or withdrawing the damaged run got 500 `damaged`, so the route couldn't be deleted either. The run's file was intact, and SPEC.md suggests keeping files "so merges can be rerun from them". `/healthz` still said `ok`. No request mended it, and README.md doesn't say how to keep a backup.
9. **Should an upload warn of a quoted cell that holds whole rows?** Add a `notes` column to four rows, with `wet`, `"`, `"` and `dry`, where `"` is a ditto mark. That's valid CSV, in which the third row is part of the second's note. The upload gets 200 with 3 readings, and 2,000–3,000 cm is a gap. A single stray quote, or one as in `5" hole`, gets 400.
10. **Should one route's change hold up every district?** With 32,000 runs and 11,000 reference points, changing a route took 7 s, and another district's upload waited for it. With 32,000 short-named points, which fit in 256 KiB, it got 422 `over_cpu` after 10 s. Real sizes are fine: 1,000 runs and 2,000 points took 0.08 s.

### What was tried
All of it was on the built server.
- The ticket's case 7, on data from each of four earlier versions, which were killed during a merge. Every line was right. Going back is refused once a run is saved, as README.md says, but the first version (f86b53c) refuses the data even before that.
- Rule 10, with 6,000 generated files of odd headings, quotes and line endings. Each one that f86b53c or 4a1e323 accepted is still accepted, with the same line.
- Other encodings, byte-order marks, lone CRs, decimal commas, a file pasted twice, odd JSON for a route, and chunked, gzipped and cut-off forms.
- Odd names for engineers, 1,100 engineers, changing a password, logging out, and an engineer who is moved to another district during an upload.
- 96 uploads of 2,000 km at once, eight downloads of 394 MB at once, and 500 requests in a row to merge 32 lanes. Another district's small uploads all worked, in 0.7 s at most.
- SIGTERM during a merge and during a download, and a district with 10,000 routes of 32 lanes.
- Writes that fail part way, with and without a restart. A refused correction left the earlier run, and each accepted one was merged. A limit on file size stood in for a full disk, which still wasn't tried.
- Making room after memory fills, and a merge too large for memory among good ones, which it didn't hold up.
- A flipped bit in each kind of stored file, and each cut short or removed. None gave a wrong line or a wrong file.
