# Counting problems read aloud

`counting` counts the ways to put items into boxes. It explains the recurrence in short sentences
for a screen reader, lists the cases, and looks for the assumption behind a wrong answer.

## Build it

    stet build -o tmp/counting

Then copy tmp/counting to a folder on your PATH.

## Use it

Type a command word, and then the problem. There are no dashes to type or hear.

    counting solve 5 identical items into 3 distinct boxes at least 1
    counting steps 4 distinct items into 2 identical boxes at least 1
    counting list 4 identical items into 3 distinct boxes at most 3 box 2 exactly 1
    counting check 5 identical items into 3 distinct boxes answer 243
    counting help

- `solve` gives the answer, the method and the main step.
- `steps` gives the whole working, from the simplest problem up.
- `list` reads out the cases, one on each line. It stops after 50, unless you end with words such
  as `first 200`.
- `check` tests your answer. For the example above, it says "You may have treated the items as
  distinct, but they are identical."

Items and boxes are each `distinct` or `identical`. A limit is `at least`, `at most` or `exactly`,
and then a number. Limits for every box come first. Limits after `box 2` are for that box alone.
Numbers may be in Western or Arabic-Indic digits.

The exit code is 0 for success, 1 for a wrong answer, and 2 for a request that wasn't understood.

Counts are exact, however many digits they have. Textbook problems take well under a second. 2,000
distinct items in 10 distinct boxes, with at least 2 in each, take about 15 seconds. Far larger
problems can run out of memory. The command warns you before a problem that may be slow.

## What is proved

- An answer is called correct exactly when it equals the computed count.
- A misunderstanding is suggested only if the problem that it leads to has a computed count exactly
  equal to your number.
- In each step of the working, the computed products and their total are exact.

## What is checked on every run

- A full listing has exactly as many cases as the computed count. A partial one has as many as you
  asked for.
- Every listed case places all the items and keeps to each box's limits.
- No two listed cases are the same, even if identical boxes are moved around.

It is proved that no listing gets past these checks unless all three hold. If one failed, the
command would stop before reading any case.

## What is only tested

- That the recurrences give the true count. Small problems are compared with trying every item in
  every box, and larger ones with published values.
- That your sentence is understood, and each box is given the limit that you stated.
- That the sentences say what was computed, and that each misunderstanding is named rightly.
- That sentences have at most 20 words and no symbols or columns, and that `steps` never uses a
  count before working it out.

It has not been tried with a real screen reader.
