# Pavement Survey Merger

An HTTP service that merges pavement surveys into one condition line for each lane of a route.
