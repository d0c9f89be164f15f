# Notes

## Rules that must always hold
1. Collecting doesn't change the mean or the variance of a quantity that I hold, beyond the stated
   tolerance, either now or after later observations.
2. Each reading counts exactly once. That holds after I let go of the quantity that it was about,
   across saves and restores, and for each run of the monthly job that reports success.
3. After a collection, a quantity that I don't hold remains only where it joins three or more
   branches that lead to ones that I do.
4. A running series stays in constant memory.
5. A handle that's no longer good is refused, and is never mistaken for another. That covers a
   quantity that I let go of, and in a restored model, every handle that the saved model gave out,
   before the save or after.
6. I never get a negative variance, an infinity or a NaN as an answer.
7. A call that's refused adds nothing, absorbs nothing, changes no estimate and forgets nothing, not
   even how one quantity depends on another.
8. I can always collect or save the quantities that I hold, whatever the model has been told, and
   saving leaves the model unchanged.
9. Stopping and restoring every month gives exactly the answers of a job that collects the same
   quantities and keeps running.
10. A save with any one byte changed, or any part of its end missing, is always refused, and never
    gives me a wrong estimate.
11. No bytes can make `restore` crash, hang or take memory out of proportion to their length, and any
    model that it gives keeps these rules.
12. Every later version restores what an earlier one saved.
13. A change's mean is the second quantity's mean minus the first's, up to rounding. Swapping the
    two gives the opposite mean and the same variance.
14. A noisy chain's readings give the same estimates, within a billionth, whenever and in whatever
    order I absorb them, however large a mean was before it was read. README.md gives the limits.

## Other rules
- A noiseless reading that the model could already predict exactly is refused even if it agrees,
  since rounding could make the same reading agree on one run and disagree on another.
- A quantity whose variance is too small for a float isn't known exactly, though the variance is
  returned as 0. So a noiseless reading of it is accepted.
- If an observation pushes another quantity's mean out of range, it's still accepted. Only calls on
  that other quantity can then fail with `overflow`, and only until its mean comes back. A change to
  or from it is still given if the change itself fits in a float.
- Names are compared byte for byte, and come back in the order of their bytes.
- A model that was forged just under `restore`'s limit of 1e17 can grow past it, and its own saves are
  then refused as damaged.
