# Notes

## Open questions about the spec

- **How long is the final window?** The spec doesn't say. It's the last 25% of each half-period,
  unless the upload gives another `window_percent`. Each run keeps the value that it was split with.
- **What does the instrument's file look like?** The spec gives no format. It's taken to be text with
  one current on each line, in whole picoamps. Other units and extra columns are refused, not guessed.
- **When is the first sample taken?** At the edge that starts the first forward half-period, with no
  quiet time before it. A file that starts earlier or later would be split in the wrong places, and
  nothing can tell.
- **Who may use it?** The spec has no accounts, so anyone who can reach the server can upload a run
  and see all of them.

## Rules that must always hold

1. Every averaging window lies wholly inside one half-period, and never includes the sample taken at
   a step edge, however the sample rate divides the period.
2. Each step's difference current is exactly its forward current minus its reverse current, in whole
   picoamps.
3. Every potential step of the sweep appears once, and in order.
4. A partial period at the end of the file is reported as unused, and never averaged.
5. A run whose parameters leave a window with no sample is refused, and the refusal names the
   parameter.
6. A run that was accepted is never lost or changed, and keeps its original file byte for byte.

## Other rules

- An upload with the same contents, file name and parameters as a stored run gets that run, and adds
  nothing.
