# Reviews

## 2027-01-08, of c0e2d67

I read the code, and typed into the built program on a terminal. I tried about 90 answers, with signs,
apostrophes, quotes, look-alikes, numbers and other scripts. I also tried practice, adding an answer,
two users at once, a course that's edited during a drill, and tiny windows. For files, I tried
sessions that were cut short, copied, linked or dated in the years 0 and 9999, a folder that can't
be saved to, a kill, and the largest patterns. No answer was lost, and nothing panicked. I didn't try
a shared folder with real accounts.

### Bugs

**1. A right answer with signs is marked wrong if a `"` follows an apostrophe.** It's saved with an
accent that the learner didn't mean, and goes to the teacher that way.

| Card | Typed | Saved | Mark |
|-|-|-|-|
| `= Il a répondu qu'"il viendrait".` | `Il a re'pondu qu'"il viendrait"` | `Il a répondu qú"il viendrait"` | 1 word change: “qú” to “qu'” |
| `= C'è l'"amica" di Anna.` | `C'e\ l'"amica" di Anna` | `C'è l'"amicä di Anna` | 1 accent mistake |

Both should be right, and saved as `Il a répondu qu'"il viendrait"` and `C'è l'"amica" di Anna`.
Each is the teacher's own sentence, with one accent written as a sign. README.md says that the
teacher's own apostrophes and quotes stay if the mark is better for it, and rule 1 in NOTES.md accepts
every allowed sentence. With a real é or è, the same keys are right. It's the same if the card has « ».

**2. Quotation marks after an apostrophe are marked, as two word changes.** For
`= J'ai lu l'« Odyssée ».`, type `J'ai lu l'Odyssée`. It should be right, since it only leaves out the
quotation marks, and README.md says that punctuation isn't marked. The program says "2 word changes:
add “l'”, change “l'Odyssée” to “Odyssée”". Putting them in costs as much: for `= J'ai lu l'Odyssée.`,
`J'ai lu l'"Odyssée"` has 2 word changes, and is saved as `J'ai lu l'"Odysséë`.

**3. The largest lines take more memory than README.md says.** It says about 1 GB. With `(a|b)`
written 20 times as one word, starting a drill and giving one answer peaks at 1.9 GB. With sixteen
overlapping links it's 1.4 GB. No real course is likely to have either.

### For the owner to decide

README.md or NOTES.md allows each of these, but they could hurt a user.

1. **A good new answer can reach the teacher misspelled, even in a word that the card has.** This is
   wider than the open question in NOTES.md. For `= If you come, I'll go.`, `I'll go if you come` is
   saved as `Íll go if you come`, since it has 4 word changes either way. If the teacher mends it on the
   Add screen, "0 earlier attempts are now right", and the learner's stays wrong. If they add it as it
   is, other learners are corrected to “Íll”. `qu'il` becomes `qúil` in the same way, and
   `Dijo "buenas tardes, amigo"` ends in `amigö`.
2. **Another `=` line can make the same keys wrong.** For `= Un po' di pane, perché no?`,
   `un po' di pane perche' no` is right. Once the card also has `= Perche' no? Un po' di pane.`, it's
   saved as `un pó di pane perché no`, with 1 word change. A card's own signs stay or go together.
3. **A sign can change what kind of mistake it is.** For `= We were late.`, `We we're late` has only an
   accent mistake (wére). For `= Hän sanoi: "Kissa on talossa".`, `Hän sanoi: "Kissa on talossa""` is
   right, though with a real ä it has an accent mistake.
4. **Case 7 of the ticket on accents still fails.** `tengo ~ hambre` has 1 word change.
5. **Mending a typo in a `?` line drops its answers from the review,** and makes the card new for
   everyone. Nothing warns the teacher.
6. **A session that's copied in twice counts twice.** With `x.json` and `x (1).json`, Sessions lists
   both, and the review counts their answers twice.
7. **A right answer may not count.** With two drills open, a Tab in the one that started first outweighs
   an earlier right answer in the other. Anyone who gives my `--name` changes my due dates too.
8. **Some right spellings are word changes:** `coeur` for cœur, `Strasse` for Straße, `Ilık` for ılık,
   and `'hola'` for «hola». On a plain keyboard, a card with œ or ß can't be got right unless the
   teacher allows both spellings.

Links are refused with "access is denied", which README.md doesn't mention. If `sessions/` is a link
to another folder, nothing can be saved. If `sentences.txt` is a link, no answer can be added, and if it
leads out of the course, the program doesn't start.

## 2027-01-08, second review, of d72c146

The code is as it was for the review above, so its bugs are still open. I looked elsewhere, by typing
into the built program on a terminal.

- **Marking:** about 70 answers with numbers, dashes, symbols and other scripts. Then 1,500 generated
  patterns with nested links, whose word changes all agreed with a model of my own. Then 806 right
  answers in over a dozen languages, inside several kinds of quotation mark, with signs and without.
- **Keys:** pasted lines, control characters, typing ahead, clicks, Ctrl-Z and `fg`, and a resize.
- **Files:** 11 settings of the time zone, odd paths to the course, other encodings, a pipe or a folder
  among the sessions, escape codes in a session, and four teachers adding answers at once. Adding kept
  the file's owner, mode and line endings.
- **Sizes:** 20,000 cards, a year's sessions, a chain of 61 links, a link of 500 options, and an answer
  of 1,000 words.

No submitted answer was lost, and nothing panicked. I didn't try real accounts either.

### Bugs

**1. A wrong number is marked right if it differs in a leading point, or in a minus that isn't straight
before a digit.**

| Card | Typed | Mark |
|-|-|-|
| `= Add .5 litres.` | `Add 5 litres` | Right |
| `= Add 5 litres.` | `Add .5 litres` | Right |
| `= It is -.5 today.` | `It is 5 today` | Right |
| `= My balance is -$5.` | `My balance is $5` | Right |

Each should have 1 word change. NOTES.md says that the sign or separator of a number is part of it,
and rule 1 accepts no sentence but the teacher's. Since they're right, the teacher's review never shows
them. For `= Add 0.5 litres.`, `Add .5 litres` is told to "change “5” to “0.5”".

**2. If the teacher's minus is an en dash, the wrong answer is right and the right one is wrong.** The
card is `= Es sind –5 Grad.`, with U+2013, which is a common way to print a minus.

| Typed | Should be | Mark |
|-|-|-|
| `Es sind -5 Grad` | Right | 1 word change: "change “-5” to “5”" |
| `Es sind 5 Grad` | 1 word change | Right |

The screen shows “Es sind –5 Grad.” as the nearest sentence, and below it tells the learner to drop the
minus. A number's sign is part of it (NOTES.md), and README.md says that "− and typeset hyphens are -".
With − (U+2212) on the card, both marks are as they should be. A range goes wrong too: for
`= Lies die Seiten 10–12.`, `lies die seiten 10-12` has 2 word changes, "change “10-12” to “10”, add “12”".

**3. Minor: a year's attempts can take ten times as long as README.md says.** It says that 60,000 are
marked again in under half a second. I used 500 cards like the example's, and made 30% of the answers
seven random words. That took about half a second. With 30 more `=` lines of seven words on each card,
as adding answers would leave, Sessions and the review each took 5 s to open, and so did adding an
answer.

### For the owner to decide

README.md or NOTES.md allows each of these, or says nothing of it, but they could hurt a user.

1. **A session from another course can undo a right answer.** A session doesn't name its course. If
   Ana's French session is copied into the Spanish course, and both have `? I'm hungry.`, her right
   `j'ai faim` is re-marked as wrong and goes to the review. Her Spanish card, which wasn't due, is
   asked again. Nothing warns her or the teacher.
2. **Some sessions are passed over with no warning.** A teacher who copies in a learner's whole folder,
   as `sessions/ana/x.json`, sees none of its answers. It's the same for `x.JSON` and `x.json.txt`.
3. **The correction can throw out a good word.** For the example's "I'm hungry.", `yo hambre` is told
   to change “yo” to “tengo”, though "Yo tengo hambre" is permitted and needs just one word added. Rule 3
   picks it, since it's one letter nearer.
4. **A closing quote can become an accent on a card with one `=` line.** For the Albanian
   `= Më tha: "eja me ne".`, `Me" tha: "eja me ne"` is saved as `Më tha: "eja me në`, with an accent
   mistake. It's right with a real ë. The card has both më and me, and its signs stay or go together.
   This sentence accounts for all 7 of the 806 answers that weren't right.
5. **Some letters that look like an apostrophe can't be typed as one.** For the Uzbek `= oʻzbek tili`,
   `o'zbek tili` has a word change, and reaches the teacher as `ózbek tili`. Hawaiʻi becomes `Hawaíi`.
   A `'` for the Hebrew ׳ in ג׳ירפה costs 2 word changes.
6. **‰ and § can be left out,** though % can't. `Son 5` is right for `= Son 5‰.`
7. **A comment at the end of a `=` line becomes part of the answer.** `= Tengo hambre. # informal` loads,
   and the learner is told to add “#” and “informal”.
8. **Tab throws away what's been typed.** After a whole right answer, Tab in place of Enter saves an
   empty, wrong attempt, which is the one that counts for that day.
9. **The review can't show everyone who gave an answer.** "From" is one line that doesn't wrap or
   scroll. At 100 columns, it showed 7 of a class of 30 in full.
