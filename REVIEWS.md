# Reviews

## 2027-01-09, of 6bae0ac
One bug, of speed. No answer was outside its stated tolerance, and nothing panicked or lost data.

### What was tried
All of it went through a separate program that imports the package.
- 4,000 random branching models of up to 400 calls, against a covariance matrix of 400 digits, with variances of 0 and from 1e-20 to 1e30. Every estimate and change was within its tolerance, and restoring gave the same digits as collecting.
- 200,000 forged saves with a correct checksum. Each was refused as damaged, or gave a model that could be saved and restored again.
- Times for a million quantities: a change after each `add` or `observe`, year-on-year changes after a restore, a nation with a million regions, and many saves of a model that once was large. All grew in proportion to the size.
- demo/monthly.stet, with a file that's cut short, empty or reached through a link, and with readings that aren't finite.
- The gaps that README.md and NOTES.md name, which are below. The machine's times varied by up to a factor of 2 between runs.

### Bug: reading a seasonal history's month-on-month changes takes quadratic time
**Input.** Each month follows from the same month a year before, and the first twelve follow from one start.

```stet
drift = Rule { offset: 0.5, noise_variance: 1.0 }
var model = Model.new()
base = model.start(100.0, 25.0)
var months = List.filled_by(12, _ => model.add(base, drift))
for at in 12..200_000 { months.push(model.add(months[at - 12], drift)) }
for at in 1..200_000 { _ = model.change(months[at - 1], months[at]) }
```

**The right answer** is well under a second. The ticket says "Reading every month-on-month change of a long history takes time in proportion to its length", with no exception, and its case 6 has a million months. README.md says the same, "about 0.05 s for a million months". Its next sentence warns of "two long branches", but the ticket doesn't allow that for one history's month-on-month changes.

**What it did.** The last loop took 1.4 s for 25,000 months, 25 s for 100,000 and 190 s for 200,000. For 400,000 it was stopped after 9 minutes. With twelve separate starts, 200,000 months take 0.01 s. Only long histories are hurt, since a century takes 1 ms.

### For the owner to decide
README.md or NOTES.md names each of these, so they aren't counted as bugs. The first four give a wrong answer with no warning.

1. **After a very vague start, collecting or saving can ruin a change's error bar.** Start at mean 100, variance 1e40, and add two regions, each with slope 1.03 and noise 1. The change between them has variance 2, which is right. Collect just the two, or save and restore them, and it's 130,766,023. With a start of 1e34 it's 525, and with 1e20 it's still 2. A reading of one region brings it back to 2. README.md advises "a large variance" for a vague start, and doesn't say how large is safe.
2. **A branch that grows with no noise, and isn't read, gets a wrong mean that looks certain.** Start at mean 0, variance 1, and grow two branches from it with slope 1.7 and no noise, so that they're always equal. Each month, read the first with noise 1, as 0.5, 1, 1.5, 0.5 and so on, and collect the two. After 100 months their means are 1.42 and -150,881, each with variance 0.65. The change between them is -150,882 with variance 0, where the true one is 0.
3. **Another model's handle can be taken for a different quantity.** Start at mean 100, variance 25, add `latest` with noise 1, collect it and save it. Then add `next` to `latest`, with offset 50 and noise 1, and restore the save, as a job would to undo that step. The restored model says that it has `next`, and gives `latest`'s estimate for it: mean 100, where `next` had 150. Likewise, any two new models take each other's first handle.
4. **A vague start with a huge mean loses its first reading.** Start at mean 1e20, variance 1e40, and read it as 102.5 with noise 1. The estimate is mean 0, variance 1. From mean 1e18, variance 1e36, the mean is 128.
5. **Three more uses take quadratic time,** if the whole history is kept. None takes more than about 0.1 s for a century of months.
   - Two regions that share a start, each extended and read every month: 8 s for 10,000 months, and 75 s or more for 25,000.
   - A series that's extended but never read, beside a separate one that's read every month: over 30 s for 50,000 months.
   - The change from the start to each month: 20 s or more for 50,000 months, and 79 s for 100,000.

## 2027-01-09, second review, of 2ad5dca
No new bug. The code hasn't changed since the review above, so its bug is still open.

### What was tried
All of it went through programs outside the project, and all but the demo, the benchmark and the older versions got the package by `stet add`, as README.md says.
- 6,000 random models of 45 calls, against exact fractions, with readings drawn from the model itself. They had many ties, slopes of 0, -0, -1 and one float away from 1, and many rules with no noise. Variances were within their tolerances, and means within a billionth of their size (taken as at least 100) plus a hundredth of their standard error. `already_known` came just when it should, each collection or restore left exactly the held quantities and their junctions, and each save was within its size limit.
- The first version that could restore (c4939bc), and the last before `change` (56ec376). On 115,000 calls, both gave today's answers to the last digit, and 2,000 saves byte for byte. The benchmark's times at 56ec376 and today differ by no more than they do between runs. A development build gives the same digits as an optimized one.
- 46 saves that were written by hand to attack the decoder, with counts up to 2^64 - 1, nesting a million deep, missing or unknown fields, a name twice and a name that isn't UTF-8. Each was refused at once.
- Names that are empty, hold a NUL, look alike or take 300 MB, and half a million that differ only in the middle. A set of two million quantities.
- A million held quantities with a million junctions between them, which were collected, saved, restored and asked for each change in 3 s. A million months read backward and forward, with a change after each reading, in 0.3 s.
- Memory: three regions and their start took the same 13 MB for ten million months as for 100,000, with changes, collections, saves and restores as they went.
- README.md's three programs, and the monthly job with odd file names, a repeat and two runs at once.

### For the owner to decide
None is counted as a bug. The first two are within README.md's tolerance, which goes by the largest size that a mean has ever had. But unlike item 4 above, they need no huge mean from the caller, and they give a wrong answer with no warning.

1. **Adding a whole history first and reading it afterward can ruin its means, though every number is ordinary.** It takes a rule that grows much faster than the readings do.

   ```stet
   var model = Model.new()
   var months: List<Quantity> = [model.start(100.0, 25.0)]
   for at in 0..1200 { months.push(model.add(months[at], Rule { slope: 1.03, noise_variance: 0.25 })) }
   for at in 1..=1200 { model.observe(months[at], Rule { noise_variance: 4.0 }, F64(100 + at % 5)) }
   ```

   The last month's mean is 160, with variance 0.97, and the last month-on-month change is 0, with variance 0.24. The true ones are 112.51 and 2.52, which the package gives if each month is read as it's added. With slope 1.01, a century is fine, but after 3,650 steps the mean is 256 for a true 105.52. README.md's warning is only about rules with no noise, and it says "Regular readings keep a series' error small".
2. **A vague start can lose a reading even with the "large variance and a modest mean" that README.md advises.** Start at mean 0, variance 1e40, and add 60 months with slope 0.5, offset 50 and noise 1, collecting the start and the latest. Read the last month as 101, and then the start as 102.5, each with noise 1. The start's mean is 128, with variance 1. The true one is 102.5, which the package gives if the two readings come in the other order. With a start of 1e36 it's 96, and with 1e30 it's right.
3. **Two runs of README.md's monthly job at once can lose a reading,** and neither reports it. That happened in 43 of 50 tries. Running it twice in a row for one month counts that reading twice. README.md says that the job runs once a month, but not that the caller has to make sure of it.
4. **Three more uses of a whole history take quadratic time,** as README.md's costs allow. Each took about a second or less for 10,000 months. For 40,000:
   - Absorbing the months' readings in a scattered order: 21 s.
   - Reading each month-on-month change, and observing it on a separate series of the same model: 16 s.
   - Asking for the start's revised estimate after each month's reading, without collecting: 11 s.
