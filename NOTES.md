# Notes

## Rules that must always hold
The first four are SPEC.md's.

1. A lane's merged sections never overlap, and are sorted by position.
2. Every position on a route is in a measured section or in a flagged gap, never in neither.
3. Where two surveys cover the same position, I get the value from the one with the later date.
4. A reading lands where the van took it and keeps its length, whichever way the van drove. It's placed from the point that begins its leg, and never shows outside that leg's points, so drift never carries past a mark.
5. Once I've uploaded a corrected run, nothing of the earlier one is shown.
6. An upload that was accepted gets merged, even if the server crashes.
7. Nobody outside my district sees or changes its routes or its surveys.
8. Nothing outside a route ever shows in its sections, gaps or lengths, and driving on past its end never moves or changes what a run shows on it.
9. Preferring a run never changes which positions are measured and which are gaps.
10. An upload never removes or changes a run on another route.
11. Sending a withdrawal again with the same key never removes a second run.
12. A name that looks like a month with a number always has its `'` in the download.

## Other rules
These are the ones that neither SPEC.md nor README.md gives.

### Uploads
- A form's unknown fields are ignored, as a file's unknown columns are, even if they're misspellings of known ones.
- A bad `preferred` gets 400, which names the field. That includes an empty value, a file, and sending the field twice.
- A survey date is in the future until it has begun somewhere on Earth. A stored run that's dated before 1970 stays, and doesn't block a change to its route.
- One bad row refuses the whole file. A row can't have just one of its two values, or go back over the row above it.
- A blank line is skipped, and so is an empty row with any number of cells, up to the limit on columns. Both count in an error's line number. A row with a tab in a cell isn't empty.
- A refused upload changes nothing, so the run that it would have replaced stays. A bad row is reported first, then the first bad mark with its reason and line, then a run that doesn't fit. All of those get 400, even if the name is in use on another route.
- A run that doesn't fit is told that no reading is on the route, if that's so, and otherwise how far past the end it goes, in meters with two decimals. A row with blank values isn't a reading, and a reading that only touches an end isn't on the route.
- An upload that would take its district past its room for files, in number or in bytes, gets 403 `over_quota`, with a message that says to withdraw a run. The file that a correction replaces doesn't count.
- A run's file is read once, as it's uploaded, and later merges use the readings and marks that were saved then. A download of the file that starts just as the run is corrected may get 503, and can be tried again.

### Marks
- A mark's name is case sensitive. Spaces and tabs around it are ignored, as in the other cells, so a point whose own name begins or ends with one can't be marked.
- A file with two `reference_point` columns is refused, unless both are blank all the way down.
- A run-up may be of any length. The mark that ends it is never bad, and has drift 0.
- Moving a point moves the leg that begins there, and the cut of the leg that ends there. A run's marks are listed even while its lane is merging.

### The merged line
- Both directions merge into the lane that's named. To keep the two sides of a road apart, give their lanes different names, such as `L1` and `R1`.
- A lane may have any number of preferred runs. Between two runs of one date that are both preferred, or that both aren't, the last upload wins. A correction counts as a new upload.
- A section or a gap includes its start, and stops just short of its end.
- Each section comes from one reading, and neighbors with equal values aren't joined.
- A reading is cut where a newer one covers part of it, at an end of the route, and at the next mark's point, even if the next leg measured nothing.
- Whatever is left out of the line still counts in the run's `readings` and the lane's limits. What lies outside the route shows if the route is lengthened. What's left out at a mark, or as run-up, doesn't count toward `beyond_cm`, the 500 m limit, or having a reading on the route.
- A merge that fails, as on a full disk, is logged and tried again every 30 s. Its lane is `merging` until then.

### Routes, accounts and limits
- A route can't be deleted while it has runs, or changed so that one would lose its lane or its start, or no longer fit. Both get 409.
- A request that was refused doesn't use up its `Idempotency-Key`. So a withdrawal that got 404 removes a run if it's sent again once there is one.
- An admin sees no surveys. A removed engineer's runs stay with the district.
- Once memory is full, every district's uploads get 507, and lanes that are waiting stay `merging` until someone makes room.
- A change to a route with very many runs and reference points may make other districts' changes wait for some seconds.
- The name of a district, route, lane or run is 1 to 64 ASCII letters, digits and `-_.`, begins with a letter or a digit, and is case sensitive.
- An upload can be 32 MiB, with 1,000 columns. A route's description can be 256 KiB, which is about 11,000 reference points, whose names can be 64 bytes.
- A route can be 2,000 km long with 32 lanes, and positions and chainage are within 10,000 km of zero. A lane can have 1,000 runs, 2,000,000 readings and 50,000 marks. A district can have 10,000 routes, and 100,000 files of 1 GiB in all.
