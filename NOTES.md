# Notes

## Open questions about the spec
- **What is the rounding tolerance?** The spec asks for one and gives no number. We chose one part in
  a billion, and README.md says of what.
- **Should a call be refused when a result underflows?** Today a result below about 1e-308 counts as
  0, which is what an effect that fades needs. But a steep rule can scale the loss back up: a child
  with a slope of 1e100 and a noise variance of 1e-150 can end up with a variance of 0. README.md
  leaves that out of the tolerance. Covering it would take an exponent for each quantity.
- **How does a program say what it holds?** The spec says that the package traces, so the program
  passes the quantities that it holds to `collect`. Nothing is collected at any other time.
- **When is an observation folded in?** The spec lists that among the collector's jobs. We do it as
  the observation arrives, so an observation takes no memory and a collection can't count it again.

## Rules that must always hold
1. Collecting doesn't change the mean or the variance of a quantity that I hold, beyond the stated
   tolerance, either now or after later observations.
2. Each observation counts exactly once, even after I let go of the quantity that it was about.
3. After a collection, a quantity that I don't hold remains only where it joins three or more
   branches that lead to ones that I do.
4. A running series stays in constant memory.
5. A quantity that I let go of is refused, and is never mistaken for another one.
6. I never get a negative variance, an infinity or a NaN as an answer.
7. A call that's refused adds nothing, absorbs nothing and forgets nothing, not even how one
   quantity depends on another.

## Other rules
- A noiseless reading that the model could already predict exactly is refused even if it agrees,
  since rounding could make the same reading agree on one run and disagree on another.
- A junction that stays in memory unheld is still forgotten, and its handle is refused.
- Passing a quantity to `collect` twice, or in another order, changes nothing.
- Asking for an estimate never changes a later answer, even in its last digit.
- A refused `observe` or `collect` may change the last digits of later answers, within the tolerance.
- `add` and `observe` don't look at the estimates of other quantities. If an observation pushes
  another's mean out of range, it's calls on that quantity, and on those that are worked out through
  it, that fail with `overflow`. If a collection comes while it's out of range, they fail for good.
