# Notes

## Open questions about the spec
- **Is lane 1 going forward the same lane as lane 1 in reverse?** Here it is. The spec merges surveys "from both travel directions" and "all the surveys for a lane", so the direction only says how a run is mapped. To keep the two sides of a road apart, give their lanes different names, such as `L1` and `R1`.
- **Which of two surveys on the same date wins?** Here it's the one uploaded last. A correction counts as a new upload.
- **What makes an upload a correction?** Here the engineer names each run, and an upload under a name that the district has used replaces that run. So a correction can also mend a wrong route, lane or date.
- **What does a van's file look like?** The spec gives no format, so README.md defines a CSV. Its first row is taken to begin at the reference point.
- **Who may see what?** Here a route belongs to one district, and only that district's engineers see or change it.
- **How much of the server's memory may one district use?** Here it has no share of its own. Lines and routes are kept in memory, where the limits below let one district have 3 GB or more of lines, and 17 GB of reference points. Once memory is full, every district's uploads get 507, and lanes that are waiting stay `merging` until someone makes room. The alternatives are a quota on both, or keeping them on disk.
- **What if a van drives on past the end of the route?** Here a run with a reading wholly outside the route is refused, since its start or direction is probably wrong. So the engineer has to trim the file. The alternative is to drop those readings.
- **How old can a survey be?** Here any past date is accepted, so one that's mistyped as 0026-06-01 loses to every other survey.
- **Is the CSV download for a spreadsheet, or for a program?** Here it's for a spreadsheet. So a route, lane or run whose name would become a number or a date, such as `007`, `1-2` or `2026-06-01`, has a `'` before it, which a program would have to remove.

## Rules that must always hold
1. A lane's merged sections never overlap, and are sorted by position.
2. Every position on a route is in a measured section or in a flagged gap, never in neither.
3. Where two surveys cover the same position, I get the value from the one with the later date.
4. A reading lands where the van took it, and keeps its length, whichever way the van drove.
5. Once I've uploaded a corrected run, nothing of the earlier one is shown.
6. An upload that was accepted gets merged, even if the server crashes.
7. Nobody outside my district sees or changes its surveys.

## Other rules
- A section or a gap includes its start, and stops just short of its end.
- Each section comes from one reading. Neighbors with equal values aren't joined, and an older reading is cut where a newer one covers part of it.
- An older survey shows wherever a newer one measured nothing.
- A reading that straddles an end of the route is cut there in the merged line.
- One bad row refuses the whole file, and the run that it would have replaced stays. A row can't have just one of its two values, or go back over the row above it. A blank line is skipped, but a row of empty cells is a bad row.
- A survey date that hasn't yet begun anywhere on Earth is refused.
- A route can't be deleted while it has runs, or changed so that one would be refused.
- A merge that fails, as on a full disk, is logged and tried again every 30 s. Its lane is `merging` until then.
- A run's file is read once, as it's uploaded. It's kept for download, and later merges use the readings that were saved with it. A download that starts just as the run is corrected may get 503, and can be tried again.
- An upload that would take its district past its room for files gets 403 `over_quota`. The file that a correction replaces doesn't count.
- An admin sees no surveys. A removed engineer's runs stay with the district.
- The name of a district, route, lane or run is 1 to 64 ASCII letters, digits and `-_.`, begins with a letter or a digit, and is case sensitive.
- Limits: an upload is 32 MiB, with 1,000 columns. A route's description is 256 KiB, which is about 11,000 reference points, whose names are 64 bytes. A route is 2,000 km long with 32 lanes, and positions and chainage are within 10,000 km of zero. A lane has 1,000 runs and 2,000,000 readings. A district has 10,000 routes, and 100,000 files of 1 GiB in all.
