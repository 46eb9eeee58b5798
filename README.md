# Counting problems read aloud

`counting` is a command for students who learn with a screen reader. It counts the ways to put items
into boxes, and explains how in short English sentences, with no diagrams or stacked formulas. It can
also check your own answer, and look for the mistake behind a wrong one.

## Getting started

You need the Stet compiler. Build the command from this folder:

    stet build -o tmp/counting

Then copy tmp/counting to a folder on your PATH.

Type a command word, and then your problem. There are no dashes to type or hear. This example counts
the ways to give 4 different books to 3 people:

    counting solve 4 distinct items into 3 distinct boxes

You hear:

    The problem is to put 4 distinct items into 3 distinct boxes.
    Each box holds any number of items, or none.
    The answer is 81 ways.
    Here is the method.
    With no limits, use the product rule.
    The last item can go in any box, wherever the other items are.
    So multiply the number of boxes by the ways to place the other items.
    With no items to place, there is nothing to choose, and that is 1 way.
    Here is the main step.
    Consider 4 items in 3 boxes, with no limits.
    Place the last item.
    There are 3 choices for its box.
    That leaves 3 items in 3 boxes, with no limits.
    That simpler problem has 27 ways.
    3 times 27 is 81.
    This step gives 81 ways.
    As a formula, that is 3 to the power 4.
    So the answer is 81 ways.

To check your own answer, use the command word `check`, and end with `answer` and your number. This
student is sharing 5 identical sweets among 3 children:

    counting check 5 identical items into 3 distinct boxes answer 243

You hear:

    The problem is to put 5 identical items into 3 distinct boxes.
    Each box holds any number of items, or none.
    Your answer of 243 is too high.
    The answer is 21 ways.
    I found 1 possible cause.
    You may have treated the items as distinct, but they are identical.
    In that version, you put 5 distinct items into 3 distinct boxes.
    Each box holds any number of items, or none.
    That version has 243 ways, which is exactly your number.
    Numbers can match by chance, so take this as a clue.
    To hear the right method, use the command word solve.

## Stating a problem

There are five command words.

- `solve` gives the answer, the method and the main step.
- `steps` gives the whole working, from the simplest problem up.
- `list` reads out the cases, one on each line. It stops after 50, unless you end with words such
  as `first 200`.
- `check` tests your answer. If it is wrong, you hear the right one, and then any altered assumption or
  wrong method that gives exactly your number.
- `help` explains what to type.

Items and boxes are each `distinct` if they can be told apart, and `identical` if they cannot. The
order of the items inside a box never matters. Numbers may be in Western or Arabic-Indic digits.

A box may hold any number of items, or none, unless you set a limit. A limit is `at least`, `at most` or
`exactly`, and then a number. Limits for every box come first. Limits after `box 2` are for that box
alone. Its own minimum or maximum replaces the general one, and it keeps the other bound.

    counting steps 4 distinct items into 2 identical boxes at least 1
    counting solve 3 distinct items into 365 distinct boxes at most 1
    counting list 4 identical items into 3 distinct boxes at most 3 box 2 exactly 1

The exit code is 0 for success, 1 for a wrong answer, 2 for a request that wasn't understood, and 3
for one that needs too much memory.

## Answering with a formula

Your answer may be a formula:

    counting check 5 identical items into 3 distinct boxes answer 7 choose 2

After the word `answer`, you may type one term, or any number of terms joined by `times` or
`divided by`. Those two have equal rank, and go from left to right. A term is one of these:

- a number, of any size
- `4 factorial`
- `7 choose 2`
- `3 to the power 5`

Choosing more than there are gives 0. Both `0 factorial` and `0 to the power 0` give 1.

Just before the verdict, you hear "Your formula is 7 choose 2, which is 21." If that sentence would
have over 20 words, you hear one term on each line, and then the value. `check` then goes on as if
you had typed that value.

Nothing is rounded, so `7 divided by 2 times 6` is 21. A formula is refused if it is unfinished, has
any other word or shape, divides by 0, or ends in a fraction.

## The wrong methods that `check` knows

Besides altered assumptions, `check` tries these seven methods. In them, the total is your problem's
count without any limits.

1. Filling each minimum first, for distinct items and boxes with no maximum: the ways to choose the
   items for every minimum, times the ways to place the rest without limits.
2. Adding nothing back, for distinct boxes: the total, minus the sum over all boxes of the ways that
   break that box's limit.
3. Counting the ways that break a limit: the total, minus the right count.
4. Using one bar for each box, for identical items and distinct boxes with no maximum: the items left
   after the minimums plus the boxes, choose the boxes.
5. Counting the order inside each box, for distinct items and boxes: the factorial of the items, times
   the count with identical items.
6. Multiplying by the orders of distinct boxes that all have the same limits: the count with identical
   boxes, times the factorial of the boxes.
7. Dividing by the orders of identical boxes: the count with distinct boxes, divided by the factorial
   of the boxes.

For example, this check names the first one, and says "That method gives 60 times 9, which is 540."

    counting check 5 distinct items into 3 distinct boxes at least 1 answer 540

## What is proved

These hold for problems of every size, with three gaps:

- They start from your problem and your answer as the command understood them. Understanding what you
  typed is only tested, so listen to what is read back.
- They are about the numbers that are worked out. Putting those into words is only tested, except for
  the words that are quoted below.
- They don't say that the command finishes, or has enough memory to.

These are proved about counting:

- `solve`, `steps` and `list` say "The answer is", with the true number of ways. src/ways.stet defines
  that number with no recurrence, and proves that it leaves out no way and counts none twice.
- Every step's count is the true number of ways for that step's problem. Its products and their total
  are exact, and it uses the counts that the other steps give. The main step gives the answer.
- For distinct items in distinct boxes, where the one limit is at most 1 item in every box, the working
  has at most one step more than there are items, however many boxes there are.
- A formula that `solve` gives for a step works out to that step's true number of ways.

These are proved about checking your answer:

- `check` rightly calls your answer "correct", "too high" or "too low". For a wrong answer, it then
  says "The answer is", with the true number, before it looks for a cause.
- If `check` finishes, it exits with 0 for a right answer and 1 for a wrong one. It may instead stop
  with 3, even after its verdict. That 3 means a lack of memory is only tested.
- Your formula is given its exact value, with no rounding, and the verdict and the causes go by that
  value. Once understood, it is refused only if it divides by 0 or its value isn't a whole number.
- Before the verdict, you hear "which is", with your formula's value. A plain number isn't read back
  in this way.
- An altered version of your problem is suggested only if its true number of ways is exactly your
  number. That the mistake which is named really leads to that version is only tested.
- No two of the versions that are found have the same items, boxes and limit on each box. That each is
  then read out just once is only tested.
- A wrong method is suggested only if it is for your kind of problem, and gives exactly your number when
  it is worked as the list above says. That it is given the right name is only tested.
- No line of a suggested version or wrong method is left out.

## What is checked on every run

- A full listing has exactly as many cases as there are ways. A partial one has as many as you asked
  for.
- Every listed case places all the items and keeps to each box's limits.
- No two listed cases are the same, even if identical boxes are moved around.

It is proved that no listing gets past these checks unless all three hold, that no way is then
missing from a full one, and that only a listing which has passed is handed on to be read out. If a
check failed, the command would stop before reading any case. That the checks never fail is only
tested.

When a factor is cancelled in your formula, the command also checks that it divides exactly, and would
stop if it didn't. That this never happens is only tested.

## What is only tested

Tests check the following on many examples, but nothing proves them.

- That your sentence is understood, that each box is given the limit that you stated, and that the
  problem is read back rightly.
- That your formula's terms are understood and read back rightly, that any other shape is refused, and
  that nothing else is said with a refusal. That the rest of what you hear is word for word what its
  value in digits gets.
- That the other sentences say what was computed. For thousands of small problems, a test rebuilds
  their meaning from the words alone, and compares it with trying every item in every box. That
  covers each step and its possibilities, each listed case, and each misunderstanding and its version.
- That a listing is announced as full only if it is.
- That a method opens with something that applies to your problem, speaks of no minimum or maximum
  that you didn't set, and introduces what the working does. Its sentences are compared with a fixed
  copy, so a change is noticed, but only a person can judge whether they explain well.
- That sentences have at most 20 words and no symbols or columns, and that `steps` never uses a
  count before working it out.
- That a misunderstanding which gives your number is found, and that each one that is named changes
  the problem, and agrees with the version that follows it.
- That if no single cause fits, every allowed pair of misunderstandings that does is found, unless it
  is too large to try. NOTES.md says which pairs are ruled out.
- That every wrong method which gives your number is found, unless it needs too large a count, and is
  said in order after the altered assumptions. That it replaces pairs of them, and that none is tried
  if your number or the right one is 0.
- That the falling factorial is the rule that is named for "at most 1", and that a few items in any
  number of boxes are then counted with no warning. In billions of boxes, they are checked at once too.
- That slow work gets its warning, and that work stops when it needs too much memory, on a few
  requests of each kind.
- That the search for a cause ends, and within 1 GB, on about 30 large problems that are quick to solve.
  Most are in slow/search.sh, which is run by hand. It allows each one 20 seconds, and whether that is
  enough depends on the machine.

## Limits

The command has not been tried with a real screen reader.

### What you can type

- A number of items, boxes or cases, or a limit, can be at most 2 to the power 48.
- `at most 2 box 2 at least 3` is refused, because box 2 keeps the general maximum of 2. Give it a
  maximum of its own too, as in `at most 2 box 2 at least 3 at most 5`.
- A formula has no brackets. To divide by a product, put `divided by` before each factor, as in
  `11 factorial divided by 4 factorial divided by 4 factorial divided by 2 factorial`.
- Each number in a factorial, a choice or a power can be at most 10,000. So `solve` may say a formula
  whose numbers are too large for `check`, such as "20,000 factorial divided by 19,997 factorial". Type
  its value in digits instead.
- A formula that ends in a fraction gets no verdict, even if it follows wrong method 7. One example is
  `3 to the power 5 divided by 3 factorial`, for 5 distinct items in 3 identical boxes.

### Causes that are not found

- Leaving out just one of several minimums or maximums isn't found as a cause. A misread minimum or
  maximum is tried on all the boxes at once.
- The search tries every altered problem of up to 1,000 items and about two million steps, however long
  that takes. It may skip a larger one, or give up on it, without saying so.

### Time

- Counts are exact, however many digits they have. Textbook problems take well under a second, but 2,000
  distinct items in 10 distinct boxes, with at least 2 in each, take 15 to 30 seconds.
- A large search for a cause may take half a minute, or more on a busy machine. The two requests in
  slow/search.sh with 5,000 distinct items and `at least 1 at most 200` have taken 26 and 31 seconds,
  which is over that script's limit. You hear the verdict and the right answer before the search begins.
- The command warns you before a count, a listing or a search that may be slow. It goes by an estimate,
  so some quick work gets a warning, and a wait of a few seconds may not.
- A slow formula gets no warning. The largest term takes about a hundredth of a second. A formula whose
  value has 4 million digits takes about 2 seconds, and one with 20 million takes over half a minute.

### Memory

- A request may use about half of the machine's memory, or half of `STET_MEMORY` if you set that to a
  size such as `4G`. If it needs more, you hear a few lines of technical report, and then "I had to
  stop, because this request needs too much memory."
- Identical items in billions of distinct boxes run out of memory, even if there are only a few items.
- A problem in which one box has its own limit is sized as if every box took steps, even if it's quick to
  count. With very many boxes it gets the warning, and the search tries versions that are just as large.
  So `check 3 distinct 4000000000 distinct boxes at most 1 box 2 at most 2 answer 7` runs out of memory
  after its verdict.

## Working on the code

SPEC.md is the brief, and NOTES.md has the rules that neither it nor this page gives. A change has to
pass `stet prove --thorough`, and then `stet test --thorough --scripts`.

Start reading at src/main.stet. Counting is in recurrence.stet and solver.stet, and the search for a
cause is in diagnosis.stet. cost.stet says how work is measured, and what each measure decides. The tests
of the whole command are in main.tests and the files whose names begin with `main_`. The slow models
that tests compare with are in model.tests and slip_model.tests.
