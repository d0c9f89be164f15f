# Reviews

## 2027-01-09, of 6bae0ac
One bug, of speed. No answer was outside its stated tolerance, and nothing panicked or lost data.

### What was tried
All of it went through a separate program that imports the package.
- 4,000 random branching models of up to 400 calls, against a covariance matrix of 400 digits, with variances of 0 and from 1e-20 to 1e30. Every estimate and change was within its tolerance, and restoring gave the same digits as collecting.
- 200,000 forged saves with a correct checksum. Each was refused as damaged, or gave a model that could be saved and restored again.
- Times for a million quantities: a change after each `add` or `observe`, year-on-year changes after a restore, a nation with a million regions, and many saves of a model that once was large. All grew in proportion to the size.
- demo/monthly.stet, with a file that's cut short, empty or reached through a link, and with readings that aren't finite.
- The gaps that README.md and NOTES.md name, which are below. The machine's times varied by up to a factor of 2 between runs.

### Bug: reading a seasonal history's month-on-month changes takes quadratic time
**Input.** Each month follows from the same month a year before, and the first twelve follow from one start.

```stet
drift = Rule { offset: 0.5, noise_variance: 1.0 }
var model = Model.new()
base = model.start(100.0, 25.0)
var months = List.filled_by(12, _ => model.add(base, drift))
for at in 12..200_000 { months.push(model.add(months[at - 12], drift)) }
for at in 1..200_000 { _ = model.change(months[at - 1], months[at]) }
```

**The right answer** is well under a second. The ticket says "Reading every month-on-month change of a long history takes time in proportion to its length", with no exception, and its case 6 has a million months. README.md says the same, "about 0.05 s for a million months". Its next sentence warns of "two long branches", but the ticket doesn't allow that for one history's month-on-month changes.

**What it did.** The last loop took 1.4 s for 25,000 months, 25 s for 100,000 and 190 s for 200,000. For 400,000 it was stopped after 9 minutes. With twelve separate starts, 200,000 months take 0.01 s. Only long histories are hurt, since a century takes 1 ms.

### For the owner to decide
README.md or NOTES.md names each of these, so they aren't counted as bugs. The first four give a wrong answer with no warning.

1. **After a very vague start, collecting or saving can ruin a change's error bar.** Start at mean 100, variance 1e40, and add two regions, each with slope 1.03 and noise 1. The change between them has variance 2, which is right. Collect just the two, or save and restore them, and it's 130,766,023. With a start of 1e34 it's 525, and with 1e20 it's still 2. A reading of one region brings it back to 2. README.md advises "a large variance" for a vague start, and doesn't say how large is safe.
2. **A branch that grows with no noise, and isn't read, gets a wrong mean that looks certain.** Start at mean 0, variance 1, and grow two branches from it with slope 1.7 and no noise, so that they're always equal. Each month, read the first with noise 1, as 0.5, 1, 1.5, 0.5 and so on, and collect the two. After 100 months their means are 1.42 and -150,881, each with variance 0.65. The change between them is -150,882 with variance 0, where the true one is 0.
3. **Another model's handle can be taken for a different quantity.** Start at mean 100, variance 25, add `latest` with noise 1, collect it and save it. Then add `next` to `latest`, with offset 50 and noise 1, and restore the save, as a job would to undo that step. The restored model says that it has `next`, and gives `latest`'s estimate for it: mean 100, where `next` had 150. Likewise, any two new models take each other's first handle.
4. **A vague start with a huge mean loses its first reading.** Start at mean 1e20, variance 1e40, and read it as 102.5 with noise 1. The estimate is mean 0, variance 1. From mean 1e18, variance 1e36, the mean is 128.
5. **Three more uses take quadratic time,** if the whole history is kept. None takes more than about 0.1 s for a century of months.
   - Two regions that share a start, each extended and read every month: 8 s for 10,000 months, and 75 s or more for 25,000.
   - A series that's extended but never read, beside a separate one that's read every month: over 30 s for 50,000 months.
   - The change from the start to each month: 20 s or more for 50,000 months, and 79 s for 100,000.
