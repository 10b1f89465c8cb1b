# Notes

## Open questions about the spec
- May a key be forgotten after some time? For now it never is. The ticket asks that a withdrawal treat its key as deleting a route does, and that kept a key for a day. But then a repeat on the next day removes a newer run, against rule 15. So every request that honors a key now keeps it for good, and an account's 100,000 keys are for its whole life, and not for a day. If the answer is yes, set `idempotency_key_ttl` in src/main.stet, and add that time to rule 15.

## Rules that must always hold
1. A lane's merged sections never overlap, and are sorted by position.
2. Every position on a route is in a measured section or in a flagged gap, never in neither.
3. Where two surveys cover the same position, I get the value from the one with the later date.
4. A reading lands where the van took it, and keeps its length when it's placed, whichever way the van drove.
5. Once I've uploaded a corrected run, nothing of the earlier one is shown.
6. An upload that was accepted gets merged, even if the server crashes.
7. Nobody outside my district sees or changes its surveys.
8. Nothing outside a route ever shows in its sections, gaps or lengths.
9. Driving on past the end never moves or changes what a run shows on the route.
10. A file without marks that an earlier version accepted, with a date from 1970 on, is still accepted and gives the same line. A run that such a version stored has no marks, whatever its file holds, until it's uploaded again.
11. Drift never carries past a mark: each reading is placed from the point that begins its leg, and never shows outside that leg's points.
12. Preferring a run never changes which positions are measured and which are gaps.
13. A lane with no preferred run has the line that it had before runs could be preferred.
14. An upload never removes or changes a run on another route.
15. Sending a withdrawal again with the same key never removes a second run.
16. A name that looks like a month with a number always has its `'` in the download.

## Other rules
- Both directions merge into the lane that's named. To keep the two sides of a road apart, give their lanes different names, such as `L1` and `R1`.
- On equal dates a preferred run wins over one that isn't, wherever both measured. Between two that are both preferred, or two that aren't, the last upload wins. A correction counts as a new upload.
- A run is preferred just if the form of its latest upload had `preferred` as `true`, so a correction doesn't inherit it. A lane may have any number of preferred runs. Runs that were stored before the field was added aren't preferred.
- `preferred` is exactly `true` or `false`, and is `false` if it's left out. Anything else gets 400, which names the field, and changes nothing. That includes an empty value, a file, and sending the field twice.
- An upload under the name of a run on the same route is a correction, even if it's a late retry of an earlier one, and even with the same `Idempotency-Key`.
- A request that was refused doesn't use up its key. So a withdrawal that got 404 removes a run if it's sent again once there is one.
- An upload that's bad in itself gets 400, even if its name is in use on another route.
- A van's file is the CSV that README.md defines. If its first mark names the run's `start`, the run begins at that row, and any rows above are run-up, however far they go. Otherwise it begins at its first row.
- A form's unknown fields are ignored, as a file's unknown columns are, even if they're misspellings of known ones.
- A quoted cell may hold line endings. So whatever lies between two ditto marks (`"`) is one cell, even if it looks like rows.
- A mark's name is case sensitive. Spaces and tabs around it are ignored, as in the other cells, so a point whose own name begins or ends with one can't be marked.
- A file with two `reference_point` columns is refused, unless both are blank all the way down.
- A leg goes from where the run begins, or from a mark, to the next mark or the end of the file. Its readings are never stretched or shrunk. Whatever lies past the next mark's point is left out of the merged line, even where the next leg measured nothing, and a reading that straddles the point is cut there.
- What's left out at a mark, or as run-up, counts in `readings` and the lane's limits. It doesn't count toward `beyond_cm`, the 500 m limit, or having a reading on the route.
- A mark is bad if it names no point of the route, if its point isn't further along than the one where its leg began, or if it drifts either way by more than 20 m plus 1% of the distance between those two. A first mark that names `start` is never bad, and has drift 0.
- An upload with a bad mark gets 400, with the reason and the line of the first one. A bad row anywhere in the file is reported before a bad mark, and a bad mark before a run that doesn't fit.
- Moving a point moves the leg that begins there, and the cut of the leg that ends there. A run's marks are shown against the route as it's now described, even while its lane is merging.
- Districts are private: a route belongs to one, and only that district's engineers see or change it.
- A district has no share of memory of its own. Once memory is full, every district's uploads get 507, and lanes that are waiting stay `merging` until someone makes room.
- A change to a route with very many runs and reference points may make other districts' changes wait for some seconds.
- Damaged storage is restored from a backup. No request mends it.
- A section or a gap includes its start, and stops just short of its end.
- Each section comes from one reading. Neighbors with equal values aren't joined, and an older reading is cut where a newer one covers part of it.
- An older survey shows wherever a newer one measured nothing, and so does one that isn't preferred wherever a preferred one measured nothing.
- A run fits its route if some part of one of its readings is on the route, and no part of any is more than 500 m outside it, in either direction. A row with blank values isn't a reading, and a reading that only touches an end isn't on the route.
- Any other run gets 400. The message says that no reading is on the route, if that's so, and otherwise how far past the end the run goes, in meters with two decimals.
- What lies outside the route is left out of the merged line, so a reading that straddles an end is cut there. It stays with the run, shows if the route is lengthened, and counts in the run's `readings` and the lane's limits.
- A run's `beyond_cm` is how far its readings reach outside the route as that's now described, or 0. Runs that were stored before it was added have it too.
- One bad row refuses the whole file, and the run that it would have replaced stays. A row can't have just one of its two values, or go back over the row above it.
- A blank line is skipped. So is a row after the header whose cells are all empty or only spaces, however many it has, up to the limit on columns. It's never the first row, and it counts in an error's line number. A row with anything else in any cell, even a tab, isn't skipped.
- A survey date that hasn't yet begun anywhere on Earth is refused, and so is one before 1970-01-01. A run that's already stored with such an early date stays, and doesn't block a change to its route.
- A route can't be deleted while it has runs, or changed so that one would lose its lane or its start, have a bad mark, or no longer fit. Both get 409.
- A merge that fails, as on a full disk, is logged and tried again every 30 s. Its lane is `merging` until then.
- A run's file is read once, as it's uploaded. It's kept for download, and later merges use the readings and marks that were saved with it. A download that starts just as the run is corrected may get 503, and can be tried again.
- An upload that would take its district past its room for files, in number or in bytes, gets 403 `over_quota`, with a message that says to withdraw a run. The file that a correction replaces doesn't count.
- An admin sees no surveys. A removed engineer's runs stay with the district.
- The name of a district, route, lane or run is 1 to 64 ASCII letters, digits and `-_.`, begins with a letter or a digit, and is case sensitive.
- Limits: an upload is 32 MiB, with 1,000 columns. A route's description is 256 KiB, which is about 11,000 reference points, whose names are 64 bytes. A route is 2,000 km long with 32 lanes, and positions and chainage are within 10,000 km of zero. A lane has 1,000 runs, 2,000,000 readings and 50,000 marks. A district has 10,000 routes, and 100,000 files of 1 GiB in all.
