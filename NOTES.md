# Notes

## Open questions
- **What if the pipe that broke wasn't the stage's output?** SPEC.md says that a stage killed by a
  broken pipe is never blamed when its reader finished successfully. But a dump that dies on its
  database socket leaves a `gzip` that succeeds on half the data. Such a stage isn't blamed, but the
  run still fails, with 141, and the report says why.
- **Is a stage that catches the broken pipe excused too?** Python and Node print an error and exit
  with 1. We excuse a stage that says "broken pipe" or "EPIPE" after its output was closed. One that
  fails without saying so is blamed if its reader succeeded, since it may have failed by itself.

## Rules that must always hold
1. A stage killed by a broken pipe is never blamed when its reader finished successfully.
2. A failure is only put down to another stage if a closed pipe or an end of input was seen on every
   link between them. Any other failure is reported separately.
3. A stage that only choked on cut-off input, or lost its reader, isn't named as the culprit.
4. A run never looks successful if a stage failed, unless that stage only hit a broken pipe after
   its reader had left on purpose.
5. The byte count for each link is exactly what was passed along it.
6. My data goes through unchanged, and my pipeline ends whenever it would have ended in a shell.
