# Notes

## Open questions about the spec
- Is the limit on rule 17 acceptable? It falls short of a billionth if the model was once very sure
  of the large mean: a start of 1e12 with variance 25, whose months are then read backward as 100,
  leaves errors of about 1e-7. Lifting that would mean keeping each branch's evidence apart.

## Rules that must always hold
1. Collecting doesn't change the mean or the variance of a quantity that I hold, beyond the stated
   tolerance, either now or after later observations.
2. Each observation counts exactly once, even after I let go of the quantity that it was about.
3. After a collection, a quantity that I don't hold remains only where it joins three or more
   branches that lead to ones that I do.
4. A running series stays in constant memory.
5. A quantity that I let go of is refused, and is never mistaken for another one.
6. I never get a negative variance, an infinity or a NaN as an answer.
7. A call that's refused adds nothing, absorbs nothing, changes no estimate and forgets nothing, not
   even how one quantity depends on another.
8. I can always collect the quantities that I hold, whatever the model has been told.
9. I can always save the quantities that I hold, and saving leaves the model unchanged.
10. Stopping and restoring every month gives exactly the answers of a job that collects the same
    quantities and keeps running, so each observation still counts once.
11. A save with any one byte changed, or any part of its end missing, is always refused, and never
    gives me a wrong estimate.
12. A restored model never mistakes a handle of the model that was saved for one of its own, whether
    it was given out before the save or after.
13. No bytes can make `restore` crash, hang or take memory out of proportion to their length, and any
    model that it gives keeps these rules.
14. Every later version restores what an earlier one saved.
15. A change's mean is the second quantity's mean minus the first's, up to rounding.
16. Swapping a change's two quantities gives the opposite mean and the same variance.
17. A noisy chain's readings give the same estimates, within a billionth, whenever and in whatever
    order I absorb them, however large a mean was before it was read. README.md gives the limits.
18. Each run of the monthly job that reports success has its reading counted exactly once.

## Other rules
- A noiseless reading that the model could already predict exactly is refused even if it agrees,
  since rounding could make the same reading agree on one run and disagree on another.
- A junction that stays in memory unheld is still forgotten, and its handle is refused.
- Passing a quantity to `collect` twice, or in another order, changes nothing.
- Asking for an estimate or a change never alters a later answer or a save, even in its last digit.
- A change fails with `overflow` just when its own mean or variance is too large for a float, whether
  or not the two quantities' estimates are.
- A variance that's too small for a float is returned as 0, but the quantity isn't known exactly, so
  a noiseless reading of it is accepted.
- `add` and `observe` don't look at the estimates of other quantities. If an observation pushes
  another's mean out of range, only calls on that quantity can fail with `overflow`, and only until
  it comes back.
- A save whose version has been altered is `damaged`. Only one that passes the damage check can be
  of an `unknown_version`.
- Names are compared byte for byte, and come back in the order of their bytes.
- A model that was forged just under `restore`'s limit of 1e17 can grow past it, and its own saves are
  then refused as damaged.
