# Reviews

## 2027-01-08, at commit 6b171ee

I found no wrong count, verdict, listing, cause or formula value. I found two bugs, both in the search
for a cause on a large problem. Each comes after the warning and a true verdict.

### What I tried
- 8,000 random problems of up to 24 items and 8 boxes, with special boxes, against a separate model.
  Each went through `solve`, `steps` and `list`, and they made about 38,000 checks. I compared the
  problem as read back, the counts, the spoken arithmetic, every listed case, every suggested version,
  and which wrong methods were named.
- A random formula for each, against exact fractions and against its value typed in digits.
- About 40 odd answers: signs, stray commas, mixed digits, unfinished formulas, 0 divided by 0, and
  10,001. Also 0 items, 0 boxes, and 2 to the power 48 of each.
- The time taken by 180 problems of up to 100,000 items or boxes, and by some larger ones. Times below
  are from a machine with 4 cores and 24 GB.

### Bugs
1. **`check` uses 11 GB and exits with 3, on a problem whose working has 2 steps.**

       counting check 5000 identical items into 5000 distinct boxes at least 1 answer 9999 choose 4999

   The student has left out the minimum. It should exit with 1, and either say so or say that it found
   no cause. NOTES.md says that `check` doesn't try an altered problem that is larger than the stated
   one and has over 1,000 items or about two million steps, and this has no special box. `solve`
   answers it at once in 12 MB. `check` gave its verdict, grew for 25 seconds to 11 GB, and ended with
   "I had to stop, because this request needs too much memory." With 2,000 items and boxes, and
   `answer 3999 choose 1999`, it names the cause, but takes 8 seconds and 2.8 GB.

2. **An answer that is one too low takes a minute and a half, where `solve` takes a second.**

       counting check 1000000 identical items into 2 distinct boxes answer 1000000

   The count is 1,000,001. The search should take seconds, since it looks only for versions with
   exactly a million ways, and each can be counted or ruled out on paper. It took 92 seconds, and found
   no cause. `check 1000000 identical items into 2 distinct boxes exactly 500000 answer 2` took 91
   seconds, though that problem's working has 2 steps.

### For the owner to decide
README.md, NOTES.md or the ticket allows each of these, but a student could be hurt by it.

- **Should a common slip wait for the rest of the search?**
  `check 1000 distinct items into 100 distinct boxes at least 1 answer 100 to the power 1000` takes
  36 seconds to say that the minimum was left out. `solve` takes 0.1 seconds. There is a warning.
- **Should a problem that is just one "choose" run out of memory?**
  `solve 3 identical items into 4000000000 distinct boxes` and
  `solve 1000000 identical items into 1000 distinct boxes` gave no count within 5 GB. README.md's
  example with a special box also ran out, as it says.
- **Should the student hear that a version was skipped as too large?**
  `check 3 distinct items into 2000 distinct boxes answer 3 to the power 2000` has the two numbers
  swapped. It gets "None of the altered assumptions that I tried gives your number."
- **Should `check` take every formula that `solve` says?** For 3 distinct items in 20,000 distinct boxes
  with at most 1 in each, `solve` says "20,000 factorial divided by 19,997 factorial". `check` refuses
  that as too large.
- **Should a formula that ends in a fraction get a verdict?**
  `check 5 distinct items into 3 identical boxes answer 3 to the power 5 divided by 3 factorial` is
  wrong method 7. It is refused as not a whole number, so the student hears no count and no cause.
- **Is going from left to right clear enough by ear?** A student who means 11 factorial over the product
  of three factorials may type `11 factorial divided by 4 factorial times 4 factorial times 2 factorial`.
  That is read back in the same words, as 79,833,600 and not 34,650, and is called too high. `help`
  doesn't give the order.
- **Should a vast answer get the warning?** With 100 terms of `10000 to the power 10000` as its answer,
  `check 3 distinct items into 4000000000 distinct boxes at most 1` took 99 seconds with no warning.
  The formula itself takes 2 of those, as README.md says. A student is unlikely to type it.

## 2027-01-08, a second review, at commit 1ae9bed

I found four bugs, all in which causes `check` names for a small problem. In each, the verdict and the
count are true, and every version that is read out has the student's number. The code hasn't changed
since the review above, so its two bugs are still open.

### What I tried
- About 78,000 checks of problems with up to 11 items and 4 boxes, with each answer built from one
  mistake or two. I asked whether the words of each cause are true of its version, and whether a version
  is said twice. Where all the boxes had the same limits, I also asked whether a cause was found.
- 5,000 requests of up to 4 billion items or boxes, looking for slow work with no warning. I stopped
  those that got the warning. Each of the other 2,635 ended within 4 seconds.
- Listings of up to a million cases, and problems with up to 1,000 special boxes.
- Control C in a terminal, during each of the four commands. It stops them at once.
- A full disk for the output, and invalid values of `STET_MEMORY`. Each is reported.
- 26 odd requests, with Persian digits, Arabic punctuation, invisible characters, limits out of order
  and a box named twice. None was misread.

### Bugs
1. **A pair of causes contradicts the version that follows it.**

       counting check 5 distinct items into 3 distinct boxes at least 1 answer 90

   The one cause is "You may have thought that a box cannot hold exactly its minimum. You may also have
   mixed up the words at least and at most." Its version says "Each box holds at most 2 items." But the
   minimum is 1, and every one of those 90 ways has a box with exactly 1 item. A student who believed
   both things would count boxes with fewer than 1 item, and get 0. So this pair shouldn't be suggested:
   SPEC.md asks that a misunderstanding reproduce the number, and README.md says that it doesn't
   contradict its version. Two other pairs with those mixed-up words do the same:

   - `check 12 distinct items into 3 distinct boxes at most 4 answer 256410` says "a box cannot hold
     exactly its maximum". Its version is "at least 3 items", which allows exactly 4.
   - `check 10 distinct items into 3 distinct boxes at least 1 at most 3 answer 12600` says "let a box
     hold one item fewer than its minimum". Its version is "at least 3 items", which doesn't allow 0.

2. **A pair of causes that fits is not found.**

       counting check 6 distinct items into 3 identical boxes at least 1 answer 665

   The student has treated the boxes as distinct, and applied the limit to only one box. That gives 729
   minus 64, which is 665. `check` knows both mistakes: it names the first for `answer 540`, and the
   second for 665 if the boxes are stated as distinct. NOTES.md says that, with no single cause, it
   suggests every pair that fits and doesn't contradict itself. It said "None of the altered assumptions
   that I tried gives your number."

3. **A student is told of mixing up words that aren't in the problem.**

       counting check 8 identical items into 4 distinct boxes box 1 exactly 0 box 2 exactly 2 answer 28

   The student has left out box 1's limit. The one cause is "You may have mixed up the words at least
   and at most." Neither phrase was typed or read back, and swapping them leaves "exactly 0" as it is.
   So that mistake gives 7, not 28. It should name the limit that was left out, or no cause.

4. **The same version is read out as two causes.**

       counting check 5 identical items into 2 distinct boxes exactly 3 box 2 at least 0 answer 4

   It gives 4 causes. In both the second and the fourth, box 1 holds at most 3 and box 2 holds any
   number. NOTES.md says that only the first is named where two lead to the same problem. Typed as
   `box 1 exactly 3 box 2 at most 3`, the same problem gets 3 causes. I saw this once in all the checks.

### For the owner to decide
README.md, NOTES.md or the ticket allows each of these, but a student could be hurt by it.

- **Should a mistake in just one of several limits be found?** In
  `check 10 distinct items into 3 distinct boxes at least 1 box 1 exactly 3 answer 15360`, the student
  has only left out "at least 1". No cause is found, since a misread minimum is tried on all the boxes
  at once.
- **Should one box be allowed to be an exception to the general limit?**
  `solve 5 identical items into 3 distinct boxes at most 2 box 2 at least 3` is refused with "The minimum
  for box 2 is 3, but its maximum is only 2." The student has to give box 2 a maximum as well, such as
  `at most 5`. Neither the refusal, `help` nor README.md says so.
- **Should a long answer be heard twice before its verdict?** With
  `check 100 distinct items into 10 distinct boxes exactly 10 answer 100 factorial`, the same 158 digits
  are read in two sentences before the words "too high". Neither says how many digits are coming.
- **Should a long listing need so much memory?**
  `list 2 identical items into 1000 distinct boxes at most 1 first 500000` has 499,500 short cases. After
  the warning, it ran out of 5 GB and gave neither the count nor a case. Nobody would listen to them all.
- **Should many special boxes get the warning?** `solve` for 30 identical items in 1,000 distinct boxes,
  with `box 1 at most 1 box 2 at most 2` and so on, took 19 seconds with none. A student is unlikely to
  type it.
