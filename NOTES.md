# Notes

## Rules that must always hold
1. Every sentence that my teacher's pattern allows is accepted, and no other is.
2. Linked choices agree, both in what's accepted and in what I'm shown.
3. The correction is always a permitted sentence, and none needs fewer word changes. Nor is any that
   needs as few nearer in spelling, accents aside.
4. An accent mistake is reported by itself, and never counted as a word change.
5. No answer that I gave is lost, and each unrecognized one reaches the teacher.
6. Once the teacher adds an answer, earlier attempts are marked again, and none gets worse: none
   gains a word change, and one that needed none gains no accent mistake. "Earlier attempts are now
   right" counts exactly those that became right.
7. Adding an answer changes nothing else that the teacher wrote.
8. Writing a look-alike in my answer, in place of what it's read as, never changes my mark.
9. Practice picks only cards that are due or new, and leaves out a due card only when it has picked
   20 other due ones.
10. When the teacher adds an answer, none of my cards comes due sooner.
11. Neither another learner's answers nor my own repeats on the same day change when a card is due
    for me.
12. What's saved is what was marked: until the teacher changes the card, Sessions gives my answer the
    mark that I was shown. The one exception is an answer from before today's rules for numbers, – and
    quotation marks after an apostrophe. It's marked by those, and is re-marked if its verdict changes.
13. Signs for accents never change the text of a saved answer, nor the mark of one that has no keys.
14. If my keys would be right for one of a card's `=` lines, my attempt with those keys is right, whether
    the teacher wrote that line before or after I answered.

## Other rules
Signs for accents:
- They're read in my keys, when I press Enter and whenever the attempt is marked again, and nowhere else.
  If the keys aren't right for any one line, the saved answer is marked.
- My keys are saved if they have a sign that can be an accent. For rule 14, that holds even if they're the
  same as my answer, but then they aren't shown. Older attempts have no keys.
- For rule 8, a look-alike of a sign or of its letter works as the plain one does. So e’ and e\` are é.
- For rules 1, 3 and 4, the signs that the card has at the same place in the same word stay as I typed
  them, unless my mark is worse for it. A line's own signs stay or go together, so one answer can't use
  `ne'` for both ne' and né.
- My keys are read for the whole card, and for each `=` line alone. The reading with the best mark is my
  answer, and of those that tie, the one with the most signs left.
- If my answer has a quotation mark that gives no accent, a `"` after one of the card's words counts as
  the card's own too, unless that word ends in a diaeresis.
- Failing that, all my signs stay if that needs fewer word changes, or none and fewer accent mistakes.
  But a `\` or `"` that gives an accent isn't passed over as punctuation if no word of the card has
  one after it, so `il a\ faim` is an accent mistake.

Marking:
- Two words in the wrong order are two word changes.
- The nearest spelling has the fewest letters added, dropped, replaced or swapped. Of sentences that
  tie in that too, the one with the fewest accent mistakes is shown.
- A mark counts the accent mistakes of the correction that's shown. So an attempt that needed a word
  change may gain some when an answer is added.
- An apostrophe that touches a word is part of it. So is a hyphen inside a word, and the sign or
  separator of a number. A point straight before a digit belongs to the number, unless a letter or
  another point is straight before it. So does a minus straight before that point, or before a currency
  sign that begins a number.
- One of " “ „ « between a word's apostrophe and a letter doesn't part the word, and nor do spaces after
  that «. So l'« eau is the word l'eau, in answers and in patterns, and is shown as it was written.
- Look-alikes are read as their plain forms before words are found. So １，２ is one number, as 1,2 is,
  and a ´ or − that stands alone is punctuation. A pattern that allows just that allows no words.
- – is a look-alike of -, everywhere. The longer — and the figure dash ‒ are punctuation.
- A stroke, a hook or a tail is an accent too, as in ł, đ and қ. But æ and ð are letters of their own,
  and so are the marks of scripts other than Latin, Greek and Cyrillic.
- Both I and Turkish İ are capitals of i.
- Each Chinese or Japanese character is a word. Other scripts are split at spaces and punctuation.
- A character that can't be seen, such as a soft hyphen or a zero-width space, is ignored.
- A correction that ends like a sentence is shown with a capital. No space is shown before a Chinese
  or Japanese character.

The teacher's file:
- A mistake stops the program from starting, and is reported with its line. Mistakes include a link
  that's used once or with different numbers of options, `( )` with no `|`, a pattern that allows no
  words, and the same `?` line twice.
- So are an empty or repeated lesson title, a lesson with no card, and a `=` line before its lesson's
  first `?`. Titles are compared as `?` lines are: exactly, apart from outer spaces. A teacher may
  call a lesson "(untitled)" or "All lessons".
- A line that multiplies too far is a mistake too: more than about 20 groups in one word, or 16 links
  that all overlap. Those numbers are for two options each, and are lower for more.
- It's read again whenever a screen is opened from the menu, so edits by hand re-mark attempts too.
- An added answer goes below its card's last `=` line, and ends with LF or CR LF as that line does.
- An attempt belongs to its `?` line by that line's text. If the line is reworded or removed, the
  attempt keeps its first mark and leaves the review.

Sessions:
- Enter does nothing until the answer has a word. Tab counts as wrong, and isn't sent to the teacher.
- A session's totals count every attempt, including those of later rounds.
- An answer is saved before its mark is shown. If that fails, the screen says so, and it's tried again
  after each answer and at the end. If it still fails, the session is printed and the exit code is 1.
- A session file that can't be read is reported and left alone, and the others are shown.

When a card is due:
- It follows from my sessions of every kind, saved or not, with today's marks. A session's day is the
  local date on which it started, or the date in UTC if the machine's zone can't be read. One dated
  after today is left out.
- A session is mine if it has my name, ignoring capitals and outer spaces. Capitals go as in marking,
  so İpek is ipek, and Weiß isn't Weiss. Accents count, whether they're typed with a letter or after it.
- Only my first attempt at a card on each day counts. Sessions go by starting time, then by file name.
- A card with no counted attempt is new. If the last one wasn't right, it's due the next day. Otherwise
  it's due after 3, 7, 14, 30 or 60 days, for a run of 1, 2, 3, 4 or more right answers since the last
  wrong one. An answer with only accent mistakes neither lengthens the run nor ends it.

Lessons and practice:
- With two lessons or more, `d` and `m` list them first. Enter drills a row as it was when the list
  opened, and the session starts then. Escape from that drill goes to the menu.
- Practice asks up to 20 cards: due ones that I last missed, other due ones, and then new ones from the
  first lesson or one that I've begun. How many due ones didn't fit is said after each of its rounds.
- If a session's file, or their whole folder, can't be read, the list and practice say so and go on.

The review:
- Answers that differ only in capitals, punctuation or look-alikes are listed as one.
- A row shows the keys of one of its attempts, if any has them. The Add screen begins with the row's
  answer, and not with those.
- The commonest come first, but those with only accent mistakes follow the rest, and declined ones are
  last. Those are kept in `declined.json` by their words, so one waits again if its words change.
- If a file can't be read after an answer was added or declined, the change stands, and the menu says so.
