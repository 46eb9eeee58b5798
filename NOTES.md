# Notes

## Open questions
None.

## Rules that must always hold
1. The count that I hear is exactly the number of ways for the problem that I stated.
2. An explanation makes sense read in order. Its sentences are short, with no diagrams, symbols or
   aligned columns.
3. The arithmetic that I hear adds up.
4. A full listing has exactly as many cases as the count. Each keeps to my limits, and no two are
   the same. A partial listing is never called full.
5. A misunderstanding is suggested only if it gives my number exactly.
6. A right answer is never called wrong, and a wrong one is never called right.
7. With the falling factorial alone, the working has at most one step more than I have items,
   however many boxes there are.
8. A formula that I hear works out to the count that I heard. My own works out to the value that I
   hear with it.
9. A wrong method is suggested only if it really gives my number exactly, on my problem.
10. I hear a true verdict before any search begins.
11. A formula gets the same verdict, causes and exit code as its value typed in digits.
12. If my answer is a plain number, I hear nothing about formulas, even in a refusal.
13. Each mistake that I'm told of is one that I could make on my problem, and its version agrees with
    it.
14. If no single cause fits, I hear every allowed pair that does, unless it's too large to try. I hear
    no version twice.
15. The search tries every altered problem of up to 1,000 items and about two million steps that a
    mistake or an allowed pair leads to.

## Other rules

### Stating a problem
- Zero items and zero boxes are allowed. Placing no items is 1 way, unless a box has a minimum.
- Limits that the items can't meet give 0 ways, with the reason. A minimum above its maximum, or a
  bound that's given twice, is refused.
- A limit for a single box is refused if the boxes are identical, since it would tell that box apart.
- `different` and `distinguishable` mean distinct, and `indistinguishable` means identical. `with`,
  `and` and `holds` may join limits. Any other unexpected word is refused.

### What is heard
- Distinct items in distinct boxes that each hold at most 1, with no minimum, are explained by the
  falling factorial, even inside another working. That takes at least one item, at least two boxes,
  and room for every item. As the main step of `solve`, it ends with a formula, such as "10 factorial
  divided by 7 factorial", or "4 factorial" for as many items as boxes.
- A method describes only the rules that its working uses. It says to skip possibilities only if a
  limit is in force where they are tried. The falling factorial has no possibilities.
- If its main step has more than six possibilities, `solve` reads five and totals the others. `steps`
  reads them all, and says no formula.
- The warning about slow work is said at most once, straight after the problem is read back. The work
  then goes ahead, however long it takes.
- My formula is worked out before anything is said, since it may yet be refused.

### Looking for a cause
- `check` suggests every single cause that fits: first the altered assumptions, and then the wrong
  methods, in README.md's order, all numbered together. Where two causes lead to the same problem, it
  names the first.
- Mixing up "at least" and "at most" changes only a limit that is read back with those words, and
  `at most 0` is read back as "exactly 0".
- Pairs are suggested only if no single cause fits. Any two altered assumptions are an allowed pair,
  except for these:
  - two about the minimum, two about the maximum, or two about which boxes have a limit, which
    includes assuming equal shares
  - mixing up "at least" and "at most", with a mistake in a minimum or a maximum
  - applying the limit to only one box, with assuming that no box is empty or that none holds more
    than one item

  A misread limit is named before applying one box's limit to every box. If the general limit can't be
  misread in that way, the two are named the other way round, after the other pairs. Last of all comes
  treating the boxes as distinct, with applying the limit to only one.
- A wrong method is worked on the stated problem, and is never part of a pair. A maximum counts even if
  no box could reach it. A method needs at least 2 items and 2 boxes, and isn't tried if my number or
  the right one is 0. A fraction or a negative number fits no answer.
- A wrong method is said in four lines: what I may have done, why it's wrong, its arithmetic, and
  that this is my number. Factorials are said as their values.
- A version is too large only if it's beyond the sizes in rule 15. The same goes for a count that a
  wrong method needs. Work is counted and not timed, so every machine finds the same causes.
  - It may be skipped if it has over 1,000 items and more than my problem, or over about two million steps
    and more than my problem. The falling factorial is sized by its items alone, however many boxes it
    has.
  - Otherwise, if it has over 1,000 items, it's given up once it has taken both twice my problem's work
    or memory, and about what two million simple steps take. One that seems to have more steps gets a
    tenth of the latter.
