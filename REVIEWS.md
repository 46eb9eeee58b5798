# Reviews

## 2027-01-08, at commit 6b171ee

I found no wrong count, verdict, listing, cause or formula value. I found two bugs, both in the search
for a cause on a large problem. Each comes after the warning and a true verdict.

### What I tried
- 8,000 random problems of up to 24 items and 8 boxes, with special boxes, against a separate model.
  Each went through `solve`, `steps` and `list`, and they made about 38,000 checks. I compared the
  problem as read back, the counts, the spoken arithmetic, every listed case, every suggested version,
  and which wrong methods were named.
- A random formula for each, against exact fractions and against its value typed in digits.
- About 40 odd answers: signs, stray commas, mixed digits, unfinished formulas, 0 divided by 0, and
  10,001. Also 0 items, 0 boxes, and 2 to the power 48 of each.
- The time taken by 180 problems of up to 100,000 items or boxes, and by some larger ones. Times below
  are from a machine with 4 cores and 24 GB.

### Bugs
1. **`check` uses 11 GB and exits with 3, on a problem whose working has 2 steps.**

       counting check 5000 identical items into 5000 distinct boxes at least 1 answer 9999 choose 4999

   The student has left out the minimum. It should exit with 1, and either say so or say that it found
   no cause. NOTES.md says that `check` doesn't try an altered problem that is larger than the stated
   one and has over 1,000 items or about two million steps, and this has no special box. `solve`
   answers it at once in 12 MB. `check` gave its verdict, grew for 25 seconds to 11 GB, and ended with
   "I had to stop, because this request needs too much memory." With 2,000 items and boxes, and
   `answer 3999 choose 1999`, it names the cause, but takes 8 seconds and 2.8 GB.

2. **An answer that is one too low takes a minute and a half, where `solve` takes a second.**

       counting check 1000000 identical items into 2 distinct boxes answer 1000000

   The count is 1,000,001. The search should take seconds, since it looks only for versions with
   exactly a million ways, and each can be counted or ruled out on paper. It took 92 seconds, and found
   no cause. `check 1000000 identical items into 2 distinct boxes exactly 500000 answer 2` took 91
   seconds, though that problem's working has 2 steps.

### For the owner to decide
README.md, NOTES.md or the ticket allows each of these, but a student could be hurt by it.

- **Should a common slip wait for the rest of the search?**
  `check 1000 distinct items into 100 distinct boxes at least 1 answer 100 to the power 1000` takes
  36 seconds to say that the minimum was left out. `solve` takes 0.1 seconds. There is a warning.
- **Should a problem that is just one "choose" run out of memory?**
  `solve 3 identical items into 4000000000 distinct boxes` and
  `solve 1000000 identical items into 1000 distinct boxes` gave no count within 5 GB. README.md's
  example with a special box also ran out, as it says.
- **Should the student hear that a version was skipped as too large?**
  `check 3 distinct items into 2000 distinct boxes answer 3 to the power 2000` has the two numbers
  swapped. It gets "None of the altered assumptions that I tried gives your number."
- **Should `check` take every formula that `solve` says?** For 3 distinct items in 20,000 distinct boxes
  with at most 1 in each, `solve` says "20,000 factorial divided by 19,997 factorial". `check` refuses
  that as too large.
- **Should a formula that ends in a fraction get a verdict?**
  `check 5 distinct items into 3 identical boxes answer 3 to the power 5 divided by 3 factorial` is
  wrong method 7. It is refused as not a whole number, so the student hears no count and no cause.
- **Is going from left to right clear enough by ear?** A student who means 11 factorial over the product
  of three factorials may type `11 factorial divided by 4 factorial times 4 factorial times 2 factorial`.
  That is read back in the same words, as 79,833,600 and not 34,650, and is called too high. `help`
  doesn't give the order.
- **Should a vast answer get the warning?** With 100 terms of `10000 to the power 10000` as its answer,
  `check 3 distinct items into 4000000000 distinct boxes at most 1` took 99 seconds with no warning.
  The formula itself takes 2 of those, as README.md says. A student is unlikely to type it.
