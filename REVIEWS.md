# Reviews

## 2027-01-08, of c0e2d67

I read the code, and typed into the built program on a terminal. I tried about 90 answers, with signs,
apostrophes, quotes, look-alikes, numbers and other scripts. I also tried practice, adding an answer,
two users at once, a course that's edited during a drill, and tiny windows. For files, I tried
sessions that were cut short, copied, linked or dated in the years 0 and 9999, a folder that can't
be saved to, a kill, and the largest patterns. No answer was lost, and nothing panicked. I didn't try
a shared folder with real accounts.

### Bugs

**1. A right answer with signs is marked wrong if a `"` follows an apostrophe.** It's saved with an
accent that the learner didn't mean, and goes to the teacher that way.

| Card | Typed | Saved | Mark |
|-|-|-|-|
| `= Il a répondu qu'"il viendrait".` | `Il a re'pondu qu'"il viendrait"` | `Il a répondu qú"il viendrait"` | 1 word change: “qú” to “qu'” |
| `= C'è l'"amica" di Anna.` | `C'e\ l'"amica" di Anna` | `C'è l'"amicä di Anna` | 1 accent mistake |

Both should be right, and saved as `Il a répondu qu'"il viendrait"` and `C'è l'"amica" di Anna`.
Each is the teacher's own sentence, with one accent written as a sign. README.md says that the
teacher's own apostrophes and quotes stay if the mark is better for it, and rule 1 in NOTES.md accepts
every allowed sentence. With a real é or è, the same keys are right. It's the same if the card has « ».

**2. Quotation marks after an apostrophe are marked, as two word changes.** For
`= J'ai lu l'« Odyssée ».`, type `J'ai lu l'Odyssée`. It should be right, since it only leaves out the
quotation marks, and README.md says that punctuation isn't marked. The program says "2 word changes:
add “l'”, change “l'Odyssée” to “Odyssée”". Putting them in costs as much: for `= J'ai lu l'Odyssée.`,
`J'ai lu l'"Odyssée"` has 2 word changes, and is saved as `J'ai lu l'"Odysséë`.

**3. The largest lines take more memory than README.md says.** It says about 1 GB. With `(a|b)`
written 20 times as one word, starting a drill and giving one answer peaks at 1.9 GB. With sixteen
overlapping links it's 1.4 GB. No real course is likely to have either.

### For the owner to decide

README.md or NOTES.md allows each of these, but they could hurt a user.

1. **A good new answer can reach the teacher misspelled, even in a word that the card has.** This is
   wider than the open question in NOTES.md. For `= If you come, I'll go.`, `I'll go if you come` is
   saved as `Íll go if you come`, since it has 4 word changes either way. If the teacher mends it on the
   Add screen, "0 earlier attempts are now right", and the learner's stays wrong. If they add it as it
   is, other learners are corrected to “Íll”. `qu'il` becomes `qúil` in the same way, and
   `Dijo "buenas tardes, amigo"` ends in `amigö`.
2. **Another `=` line can make the same keys wrong.** For `= Un po' di pane, perché no?`,
   `un po' di pane perche' no` is right. Once the card also has `= Perche' no? Un po' di pane.`, it's
   saved as `un pó di pane perché no`, with 1 word change. A card's own signs stay or go together.
3. **A sign can change what kind of mistake it is.** For `= We were late.`, `We we're late` has only an
   accent mistake (wére). For `= Hän sanoi: "Kissa on talossa".`, `Hän sanoi: "Kissa on talossa""` is
   right, though with a real ä it has an accent mistake.
4. **Case 7 of the ticket on accents still fails.** `tengo ~ hambre` has 1 word change.
5. **Mending a typo in a `?` line drops its answers from the review,** and makes the card new for
   everyone. Nothing warns the teacher.
6. **A session that's copied in twice counts twice.** With `x.json` and `x (1).json`, Sessions lists
   both, and the review counts their answers twice.
7. **A right answer may not count.** With two drills open, a Tab in the one that started first outweighs
   an earlier right answer in the other. Anyone who gives my `--name` changes my due dates too.
8. **Some right spellings are word changes:** `coeur` for cœur, `Strasse` for Straße, `Ilık` for ılık,
   and `'hola'` for «hola». On a plain keyboard, a card with œ or ß can't be got right unless the
   teacher allows both spellings.

Links are refused with "access is denied", which README.md doesn't mention. If `sessions/` is a link
to another folder, nothing can be saved. If `sentences.txt` is a link, no answer can be added, and if it
leads out of the course, the program doesn't start.
