# Notes

## Open questions about the spec
- **Is lane 1 going forward the same lane as lane 1 in reverse?** Here it is. The spec merges surveys "from both travel directions" and "all the surveys for a lane", so the direction only says how a run is mapped. To keep the two sides of a road apart, give their lanes different names, such as `L1` and `R1`.
- **Which of two surveys on the same date wins?** Here it's the one uploaded last. A correction counts as a new upload.
- **What makes an upload a correction?** Here the engineer names each run, and an upload under a name that the district has used replaces that run. So a correction can also mend a wrong route, lane or date.
- **What does a van's file look like?** The spec gives no format, so README.md defines a CSV. Its first row is taken to begin at the reference point.
- **Who may see what?** Here a route belongs to one district, and only that district's engineers see or change it.

## Rules that must always hold
1. A lane's merged sections never overlap, and are sorted by position.
2. Every position on a route is in a measured section or in a flagged gap, never in neither.
3. Where two surveys cover the same position, I get the value from the one with the later date.
4. A reading lands where the van took it, and keeps its length, whichever way the van drove.
5. Once I've uploaded a corrected run, nothing of the earlier one is shown.
6. An upload that was accepted gets merged, even if the server crashes.
7. Nobody outside my district sees or changes its surveys.
