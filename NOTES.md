# Notes

## Open questions
- Do the students want Arabic sentences? The spec doesn't name a language, so the command speaks
  English. It reads numbers in Arabic-Indic digits too.
- Does "limits per box" mean one limit for all boxes, or one for each? Both are accepted. A limit
  for a single box is refused if the boxes are identical, since it would tell that box apart.
- How small is a "small case"? A listing stops after 50 cases unless the student asks for more.

## Rules that must always hold
1. The count that I hear is exactly the number of ways for the problem that I stated.
2. An explanation makes sense read in order. Its sentences are short, with no diagrams, symbols or
   aligned columns.
3. The arithmetic that I hear adds up.
4. A full listing has exactly as many cases as the count. Each keeps to my limits, and no two are
   the same. A partial listing is never called full.
5. A misunderstanding is suggested only if it gives my number exactly.
6. A right answer is never called wrong, and a wrong one is never called right.
