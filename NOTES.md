# Notes

## Open questions
None.

## Rules that must always hold
1. The count that I hear is exactly the number of ways for the problem that I stated.
2. An explanation makes sense read in order. Its sentences are short, with no diagrams, symbols or
   aligned columns.
3. The arithmetic that I hear adds up.
4. A full listing has exactly as many cases as the count. Each keeps to my limits, and no two are
   the same. A partial listing is never called full.
5. A misunderstanding is suggested only if it gives my number exactly.
6. A right answer is never called wrong, and a wrong one is never called right.
7. With the falling factorial alone, the working has at most one step more than I have items,
   however many boxes there are.
8. A formula that I hear works out to the count that I heard. My own works out to the value that I
   hear with it.
9. A wrong method is suggested only if it really gives my number exactly, on my problem.
10. I hear a true verdict before any search begins.
11. A formula gets the same verdict, causes and exit code as its value typed in digits.
12. If my answer is a plain number, I hear nothing about formulas, even in a refusal.
13. Each mistake that I'm told of is one that I could make on my problem, and its version agrees with
    it.
14. If no single cause fits, I hear every allowed pair that does, unless it's too large to try. I hear
    no version twice.
15. The search tries every altered problem of up to 1,000 items and about two million steps that a
    mistake or an allowed pair leads to.

## Other rules
- The sentences are in English.
- The order of items inside a box never matters.
- Zero items and zero boxes are allowed. Placing no items is 1 way, unless a box has a minimum.
- Limits that the items can't meet give 0 ways, with the reason. A minimum above its maximum, or a
  bound that's given twice, is refused.
- A single box's minimum or maximum replaces the general one, and the box keeps the other bound.
- A limit for a single box is refused if the boxes are identical, since it would tell that box apart.
- A number of items, boxes or cases, or a limit, is at most 2 to the power 48. An answer has no limit,
  and nor has a number that is a whole term of a formula.
- `different` and `distinguishable` mean distinct, and `indistinguishable` means identical. `with`,
  `and` and `holds` may join limits. Any other unexpected word is refused.
- Distinct items in distinct boxes that each hold at most 1, with no minimum, are explained by the
  falling factorial, even inside another working. Problems with no items, one box or too many items
  have their own sentences.
- If the falling factorial is its main step, `solve` says a formula, such as "10 factorial divided by
  7 factorial", or "4 factorial" for as many items as boxes. `steps` says no formula.
- A method describes only the rules that its working uses. It says to skip possibilities only if a
  limit is in force where they are tried. The falling factorial has no possibilities.
- The warning about slow work is said at most once, straight after the problem is read back. The work
  then goes ahead, however long it takes.
- If its main step has more than six possibilities, `solve` reads five and totals the others.
- My formula is worked out before anything is said, since it may yet be refused. So a slow one gets no
  warning. It's read back after any warning about the problem, just before the verdict.
- A formula is read back in one sentence if that has at most 20 words. Otherwise each term has its own
  line, and the value comes last.
- `check` gives the right count after a wrong answer.
- `check` suggests every single cause that fits: first the altered assumptions, and then the wrong
  methods, in README.md's order, all numbered together. Only if there is none does it suggest every
  pair of altered assumptions that fits and doesn't contradict itself. Where two lead to the same
  problem, it names the first.
- Two mistakes about the minimum never make a pair. Nor do two about the maximum, or two about which
  boxes have a limit, and assuming equal shares is one of those.
- Mixing up "at least" and "at most" changes only a limit that is read back with those words, and
  `at most 0` is read back as "exactly 0". It's never paired with another mistake in a minimum or a
  maximum.
- Applying the limit to only one box is never paired with assuming that no box is empty, or that no box
  holds more than one item. Its pair with treating the boxes as distinct comes after all other pairs.
- A misread limit is named before applying one box's limit to every box. If the general limit can't be
  misread in that way, the two are named the other way round, after the other pairs.
- A wrong method is worked on the stated problem, and is never part of a pair. It needs at least 2
  items and 2 boxes, and isn't tried if my number or the right one is 0.
- A wrong method is said in four lines: what I may have done, why it's wrong, its arithmetic, and
  that this is my number. Factorials are said as their values. A fraction or a negative number fits
  no answer.
- For a wrong method, limits are taken as stated. A maximum counts even if no box could reach it.
- A misread minimum or maximum is tried on all the boxes at once, and not on each box by itself.
- `check` may skip an altered problem that is both larger than the stated one and large in itself:
  over 1,000 items, or over about two million steps. The falling factorial is sized by its items alone,
  however many boxes it has. A wrong method may be skipped if it needs the count of such a problem.
- Where it does try one of over 1,000 items, it gives up once that has taken both twice the stated
  problem's work or memory, and about what two million simple steps take. One that seems to have more
  steps gets a tenth of the latter. Work is counted and not timed, so every machine finds the same causes.
- A problem with a special box is sized as if every box took steps, both for the warning and for which
  altered problems are tried.
