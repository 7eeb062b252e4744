# Test Farm Backfill Calendar

An HTTP service that promises starting times for large overnight test runs, and slips smaller runs
into the holes ahead of them.
