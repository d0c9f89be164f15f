# Notes

## Open questions about the spec
- **What is the rounding tolerance?** The spec asks for one and gives no number. We chose one part in
  a billion, and README.md says of what. That holds for a million steps, and then loosens by up to
  1e-15 a step. A fixed tolerance for longer runs would take numbers with more digits.
- **Should a mean be refused when rounding has swamped it?** Long runs of steep slopes with no noise
  multiply rounding errors, and README.md has a case that gives 743,353 where 1.11 is right. Today
  that's returned, and README.md warns of it. Refusing it would take an error bound for each
  quantity, and would also refuse some answers that are right.
- **Should a model refuse another model's quantity?** The spec doesn't say. Today it may take one
  for its own, and answer about the wrong quantity. Telling them apart would take an id for each
  model, from the caller or from a source of random numbers.
- **How does a program say what it holds?** The spec says that the package traces, so the program
  passes the quantities that it holds to `collect`. Nothing is collected at any other time.
- **When is an observation folded in?** The spec lists that among the collector's jobs. We do it as
  the observation arrives, so an observation takes no memory and a collection can't count it again.

## Rules that must always hold
1. Collecting doesn't change the mean or the variance of a quantity that I hold, beyond the stated
   tolerance, either now or after later observations.
2. Each observation counts exactly once, even after I let go of the quantity that it was about.
3. After a collection, a quantity that I don't hold remains only where it joins three or more
   branches that lead to ones that I do.
4. A running series stays in constant memory.
5. A quantity that I let go of is refused, and is never mistaken for another one.
6. I never get a negative variance, an infinity or a NaN as an answer.
7. A call that's refused adds nothing, absorbs nothing, changes no estimate and forgets nothing, not
   even how one quantity depends on another.
8. I can always collect the quantities that I hold, whatever the model has been told.

## Other rules
- A noiseless reading that the model could already predict exactly is refused even if it agrees,
  since rounding could make the same reading agree on one run and disagree on another.
- A junction that stays in memory unheld is still forgotten, and its handle is refused.
- Passing a quantity to `collect` twice, or in another order, changes nothing.
- Asking for an estimate never changes a later answer, even in its last digit.
- A variance that's too small for a float is returned as 0, but the quantity isn't known exactly, so
  a noiseless reading of it is accepted.
- `add` and `observe` don't look at the estimates of other quantities. If an observation pushes
  another's mean out of range, only calls on that quantity can fail with `overflow`, and only until
  it comes back.
