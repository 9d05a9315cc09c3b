# Notes

## Rules that must always hold
1. Every sentence that my teacher's pattern allows is accepted, and no other is. Linked choices agree,
   both in what's accepted and in what I'm shown.
2. The correction is always a permitted sentence, and none needs fewer word changes. Nor is any that
   needs as few nearer in spelling, accents aside.
3. An accent mistake is reported by itself, and never counted as a word change.
4. Writing a look-alike in my answer, in place of what it's read as, never changes my mark.
5. No answer that I gave is lost or rewritten, and each unrecognized one reaches the teacher.
6. My attempt is right if its keys would be right for one of its card's `=` lines, whenever that line was
   written. Otherwise its saved answer is marked, with no signs read in it. So until the card or the
   rules for words change, it has the mark that I was shown.
7. Adding an answer does no harm. It changes nothing else that the teacher wrote, no attempt gains a
   word change, one that needed none gains no accent mistake, and no card comes due sooner. "Earlier
   attempts are now right" counts exactly those that became right.
8. Neither another learner's answers nor my own repeats on the same day change when a card is due
   for me.
9. Practice picks only cards that are due or new, and leaves out a due card only when it has picked
   20 other due ones.

## Other rules
Signs for accents:
- My keys are saved just if they have a sign that can be an accent, even if they equal my answer.
- They're read for the whole card, and for each `=` line alone. The reading with the best mark is my
  answer, and of those that tie, the one with the most signs left.
- If my answer has a quotation mark that gives no accent, a `"` after one of the card's words counts as
  the card's own too, unless that word ends in a diaeresis.
- All my signs stay as I typed them if that needs fewer word changes, or none and fewer accent mistakes.
  But a `\` or `"` that gives an accent isn't passed over as punctuation if no word of the card has
  one after it, so `il a\ faim` is an accent mistake.

Marking:
- Two words in the wrong order are two word changes.
- The nearest spelling has the fewest letters added, dropped, replaced or swapped.
- A mark counts the accent mistakes of the correction that's shown. So an attempt that needed a word
  change may gain some when an answer is added.
- An apostrophe that touches a word is part of it. So is a hyphen inside a word, and the minus or
  separator of a number. A point straight before a digit belongs to the number, unless a letter or
  another point is straight before it. So does a minus straight before that point, or before a currency
  symbol that begins a number.
- The quotation marks that don't part a word are " “ „ and «, between its apostrophe and a letter. Only
  « may have spaces after it.
- Look-alikes are read as their plain forms before words are found. So １，２ is one number, as 1,2 is,
  and a ´ or − that stands alone is punctuation.
- A stroke, a hook or a tail is an accent too, as in ł, đ and қ. But æ and ð are letters of their own,
  and so are the marks of scripts other than Latin, Greek and Cyrillic.
- Both I and Turkish İ are capitals of i.
- Each Chinese or Japanese character is a word. Other scripts are split at spaces and punctuation.
- A character that can't be seen, such as a soft hyphen or a zero-width space, is ignored.
- A correction that ends like a sentence is shown with a capital, unless it begins with ı or a ligature
  such as ﬁ. No space is shown before a Chinese or Japanese character.

The teacher's file:
- A mistake stops the program from starting, and is reported with its line. Mistakes include a link
  that's used once or with different numbers of options, `( )` with no `|`, a pattern that allows no
  words, the same `?` line twice, and a `=` line before its lesson's first `?`.
- Titles and `?` lines are compared exactly, apart from outer spaces. A teacher may call a lesson
  "(untitled)" or "All lessons".
- A line can have fewer groups in a word, or overlapping links, if they have more than two options.
- The file is read again whenever a screen is opened from the menu, so edits by hand re-mark attempts too.
- An added answer goes below its card's last `=` line, and ends with LF or CR LF as that line does. If
  the card has that very line already, the file stays as it is, and the review still says "Added."
- If a `?` line is reworded or removed, its attempts keep their first marks and leave the review.

Sessions:
- Enter does nothing until the answer has a word. An attempt that I end with Tab isn't in the review.
- A session's totals count every attempt, including those of later rounds.
- An answer is saved before its mark is shown. If that fails, the screen says so, and it's tried again
  after each answer and at the end. If it still fails, the session is printed and the exit code is 1.
- A session file that can't be read is reported and left alone, and the others are used. The list of
  lessons and practice go on, with a warning, even if the whole folder can't be read.

Lessons and practice:
- Sessions that aren't saved yet count toward due dates too. Those that started at the same time go by
  their files' names, and days go by UTC if the machine's zone can't be read.
- A name's capitals go as in marking, so İpek is ipek, and Weiß isn't Weiss. Its accents count, whether
  they're typed with a letter or after it.
- Enter drills a row of the list as it was when the list opened, and the session starts at Enter. Escape
  from that drill goes to the menu.
- How many due cards didn't fit in a practice is said again after each round of the missed ones.

The review:
- Answers that differ only in capitals, punctuation or look-alikes are listed as one.
- A row shows the keys of one of its attempts, if any has them. The Add screen begins with the row's
  answer, and not with those.
- The commonest come first, but those with only accent mistakes follow the rest, and declined ones are
  last.
- A declined answer is kept in `declined.json` by its words, and waits again if those change.
- If a file can't be read after an answer was added or declined, the change stands, and the menu says so.
