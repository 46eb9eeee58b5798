# Notes

## Open questions
- May a single cause that the falling factorial newly finds replace a pair that was found before?
  The ticket says that no cause is lost, so both are said, though the pair adds little. It happens
  for 1 item in over a million boxes, as in `check 1 distinct 4000000000 distinct boxes exactly 1
  answer 4000000000`.
- After a wrong answer for "at most 1" in many boxes, should `check` go on trying versions that need
  steps for every box, such as identical items? So that no cause is lost, it does below a billion
  boxes. That takes seconds for a million, and for tens of millions it may run out of memory after
  the verdict.

## Rules that must always hold
1. The count that I hear is exactly the number of ways for the problem that I stated.
2. An explanation makes sense read in order. Its sentences are short, with no diagrams, symbols or
   aligned columns.
3. The arithmetic that I hear adds up.
4. A full listing has exactly as many cases as the count. Each keeps to my limits, and no two are
   the same. A partial listing is never called full.
5. A misunderstanding is suggested only if it gives my number exactly.
6. A right answer is never called wrong, and a wrong one is never called right.
7. With the falling factorial alone, the working has at most one step more than I have items,
   however many boxes there are.
8. A formula that I hear works out to the count that I heard.

## Other rules
- The sentences are in English.
- The order of items inside a box never matters.
- Zero items and zero boxes are allowed. Placing no items is 1 way, unless a box has a minimum.
- Limits that the items can't meet give 0 ways, with the reason. A minimum above its maximum, or a
  bound that's given twice, is refused.
- A single box's minimum or maximum replaces the general one, and the box keeps the other bound.
- A limit for a single box is refused if the boxes are identical, since it would tell that box apart.
- A number of items, boxes or cases, or a limit, is at most 2 to the power 48. An answer has no limit.
- `different` and `distinguishable` mean distinct, and `indistinguishable` means identical. `with`,
  `and` and `holds` may join limits. Any other unexpected word is refused.
- Distinct items in distinct boxes that each hold at most 1, with no minimum, are explained by the
  falling factorial, even inside another working. Problems with no items, one box or too many items
  have their own sentences.
- If the falling factorial is its main step, `solve` says a formula, such as "10 factorial divided by
  7 factorial", or "4 factorial" for as many items as boxes. `steps` says no formula.
- A method describes only the rules that its working uses. It says to skip possibilities only if a
  limit is in force where they are tried. The falling factorial has no possibilities.
- The warning about slow work is said at most once, straight after the problem is read back. The work
  then goes ahead, however long it takes.
- If its main step has more than six possibilities, `solve` reads five and totals the others.
- `check` gives the right count after a wrong answer.
- `check` suggests every single altered assumption that fits, or if none does, every pair that
  doesn't contradict itself. Where two lead to the same problem, it names the first. Pairs are
  also suggested if every single cause is a large version, as below, that uses the falling factorial.
- A misread minimum or maximum is tried on all the boxes at once, and not on each box by itself.
- `check` doesn't try an altered problem that is both larger than the stated one and large in itself:
  over 1,000 items, or over about two million steps. The falling factorial is sized here as if every box
  took steps, unless the stated problem has a billion boxes or more. A version that uses it is tried
  however many boxes it has.
