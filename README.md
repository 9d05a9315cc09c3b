# Many Right Translations

This is a sentence translation drill for the terminal. It accepts every wording that a teacher allows,
and corrects a learner toward the one that they were closest to writing. The answers that it doesn't
recognize go to the teacher, who can add the good ones and have earlier attempts marked again.

    Translate  I bought a new computer.

    Answer     compre un computadora nueva
    Nearest    Compré una computadora nueva.

               ✗ 1 word change, 1 accent mistake
    Words      change “un” to “una”
    Accents    compre → compré

## Trying it

As the teacher, build the program and write a course with one card. The brackets make "Yo" optional.
Run these commands in the project's folder:

    stet build
    mkdir -p tmp/spanish
    printf '%s\n' "? I'm hungry." "= [Yo] tengo hambre." > tmp/spanish/sentences.txt
    tmp/main tmp/spanish --name Ana

1. As the learner, press `d`, type `tengo mucha hambre` and press Enter. The card doesn't allow that,
   so the screen says "✗ 1 word change" and "remove “mucha”".
2. As the teacher, press Escape and then `r`. Ana's answer is waiting. Press `a` and then Enter to add
   it to the card. The screen says "Added. 1 earlier attempt is now right."
3. Press Escape, `s` and Enter to open Ana's session. Her answer is listed as "re-marked", and is now
   "✓ Right". Press Escape twice and then `q` to quit.

For a longer course, run `tmp/main examples/spanish --name Ana`.

## The screens

| Key | Screen | What you do there |
|-|-|-|
| `d`, `m` | A drill, in order or mixed | Type an answer and press Enter. Tab shows you one instead, and discards what you've typed. After the round, `a` asks the missed ones again. |
| `p` | Today's practice | Answer the sentences that are due or new, as in a drill. |
| `s` | Saved sessions | Enter opens one. Every attempt has today's mark, and says if it had another at first. |
| `r` | The teacher's review of unrecognized answers | `a` adds one as a new `=` line, which you can edit first. `x` declines one, or takes that back. |

Escape goes back, and `q` quits from the menu. Page Up and Page Down scroll whatever doesn't fit, and
Tab moves between a list and the details below it.

## Writing a course

A course is a folder with a file `sentences.txt`. A `?` line is a sentence to translate, and each
`=` line below it is a pattern of right answers. Together they are a card. A comment begins with `#`,
and needs a line of its own.

    * At home

    ? The cat is black.
    = {g: El|La} gat{g: o|a} es negr{g: o|a}.

    * Going out

    ? We're going to the cinema tomorrow.
    = {t: Mañana|} [nosotros|nosotras] vamos [a ir] al cine {t: |mañana}.

A `*` line begins a lesson, which runs to the next one. Each needs a card, and a title of its own.
Any cards above the first are a lesson that's shown as "(untitled)". A card keeps its learners'
answers if you move it to another lesson, but is new again if you reword its `?` line.

| Write | For |
|-|-|
| `(coche\|carro)` | One of these. |
| `[yo]`, `[tú\|vos]` | One of these, or nothing. |
| `{g: el\|la} {g: gato\|gata}` | Linked choices. All those with the same name on a line take the option in the same position. An empty option lets a word move. |
| `\(` | The character itself. |

Groups can nest, and can be part of a word. Spaces in them count, apart from those after a link's
colon, so write `cansad(o|a)` without any. Only the ordinary brackets, bar and backslash have a
meaning in a pattern, and their full-width forms don't.

## What is marked

- An answer with only accent mistakes is neither right nor wrong, and is counted apart. Any mark on a
  Latin, Greek or Cyrillic letter is an accent, even in ñ and ø.
- Capitals and punctuation aren't marked. ‰ and § count as punctuation, but % doesn't.
- Single quotes are apostrophes, so ‘hola’ isn't hola. Uzbek's ʻ and Hebrew's ׳ aren't apostrophes, so
  `'` doesn't match them. A quotation mark after an apostrophe doesn't part a word, so l'« eau » is l'eau.
- A number's point and minus are marked, so .5 isn't 5 or 0.5, and -$5 isn't $5.
- Look-alikes are read as their plain forms, in answers and in patterns, but are shown and saved as
  they were written, unless they become an accent. ´, \` and curly single quotes are the apostrophe.
  −, – and typeset hyphens are -, but the longer — and the figure dash ‒ are punctuation. Full-width
  characters such as ３ are the ordinary ones, and ﬀ, ﬁ, ﬂ, ﬃ and ﬄ are their letters.
- ß isn't ss, œ isn't oe, and 50% isn't 50 %. To allow both, write `(Straße|Strasse)` or `50[ ]%`.
- A course names no language, so Turkish ı doesn't match its capital I, and a correction that begins
  with i is shown with I. Write `(I|ı)lık` to allow both.
- Thai, Lao, Khmer and Armenian aren't supported.

## Accents from a plain keyboard

In any drill or practice, you can write an accent as a sign straight after its letter.

| Sign | After | Gives |
|-|-|-|
| `'` | a e i o u | á é í ó ú |
| `\` | a e i o u | à è ì ò ù |
| `^` | a e i o u | â ê î ô û |
| `"` | a e i o u | ä ë ï ö ü |
| `~` | n a o | ñ ã õ |

Capitals work too, and you can mix signs with real accented letters. Other letters, such as ç, œ and
ß, have no sign. A letter takes one sign, and a sign after anything else stays as it is. The box shows
your keys, and after Enter the answer is marked, shown and saved with its accents. Signs aren't read
as accents in a saved answer, in the teacher's file or on the Add screen.

- Type the teacher's own apostrophes and quotes as usual. A sign that the card has at the same place in
  the same word stays unless your mark is worse for it, so `jusqu'a\ l'e'te'` is right for
  "jusqu'à l'été".
- Your keys are saved too. If they differ from the answer, Sessions, the review and the Add screen show
  them on a line "Typed". Keys that would be right for one `=` line alone are right for its card, even if
  the teacher adds that line later. Otherwise the saved answer is marked. Older attempts have no keys.
- A sign's look-alikes work as it does. So e’, e´ and e\` all give é, and è needs the backslash.
- A `~` or `^` that stands alone counts as a word, as + does.

No rule can always tell an apostrophe from an accent, so two limits remain.

- A word that the card lacks follows the table of signs. For "I am hungry", `I'm hungry` is saved as
  "Ím hungry". The teacher sees your keys beside it, and if they add `I'm hungry`, your attempt is right.
- A line's own signs stay or go together. If one line has both ne' and né, an answer can't use `ne'` for
  both. Type a real é for the second.

## Lessons and practice

With two lessons or more, `d` and `m` first list them, and then "All lessons". Each row counts its
sentences, your new ones and your due ones. Enter drills the whole row.

`p` asks up to 20 cards from all the lessons, in this order:

1. Due cards whose last counted answer wasn't right.
2. Other due cards.
3. New cards, from the first lesson and from any other in which some card isn't new.

Within the first two, the earliest due date comes first. Ties and new cards go in the teacher's
order. Afterwards the screen says how many more are due, and another `p` asks those. If there's
nothing to ask, the menu gives the next due date.

Only your first attempt at a card on each day counts, in any kind of drill, and it counts with today's
mark. A card with no such attempt is new. Its run is your right answers since your last wrong one.

| Your last counted answer | The card is due |
|-|-|
| Wrong, or Tab | The next day. The run ends. |
| Only accent mistakes | The next day. The run stays as it was. |
| Right, for a run of 1, 2, 3, 4 or more | 3, 7, 14, 30 or 60 days later. |

It stays due until you answer it. All of this follows from the sessions that have your `--name`,
ignoring capitals and outer spaces, or from the nameless ones if you give none. So in a class, each
learner needs a name of their own. A session's day is the local date on which it started, and one
that's dated after today is left out.

Sessions go by when they started, and an attempt has no time of its own. So if two drills from the
same day are open at once, and you answer a card in both, the one that started first counts, even if
you typed that answer second. An answer after midnight belongs to the day on which its drill started.

## Sharing a course with a class

Each session is a file in the course's `sessions/` folder, so a class can share the course, or send
the teacher files to copy into it.

- The program reads each file directly in `sessions/` whose name ends in `.json`, in small letters,
  and doesn't begin with a dot. It passes over other files and subfolders with no warning.
- A session that's copied in twice counts twice in Sessions and the review. For due dates, the copy is
  only a repeat on the same day.
- A session doesn't name its course, so one from another course counts wherever a `?` line is the same.
- A `sessions/` or `sentences.txt` that links outside the course is refused, with "access is denied".
  No answer can be added to a `sentences.txt` that is a link, even within the course.
- Older builds can't read a session that has a learner's keys, so a class should upgrade together.

There's no sign-in, and the program changes no permissions. So give each learner an account of their
own, and prepare the folder as the teacher, before anyone drills:

    mkdir -p spanish/sessions
    chmod 755 spanish
    chmod 644 spanish/sentences.txt
    chmod 1777 spanish/sessions

Every learner can then save, and can't remove another's sessions. Only you can add or decline
answers. Everyone can read the patterns and the sessions.

- The course and its files have to be yours, in a place that learners can reach but can't write to.
- A session's file gets its learner's umask. Have them use `umask 022`, so that you can read it and
  others can't change it.
- If a learner has drilled already, `sessions/` may be theirs, and nobody else can save there. Make a
  copy that's yours with `cp -R`, prepare that, and have the class use it.

## Time and memory

A pattern's sentences are never listed, so it can allow any number of them. But the work multiplies
for links that all overlap at one spot, and for groups in one word. Twelve overlapping links of two
options load in 0.1 s. Sixteen, or twenty groups in one word, take a few seconds and about 2 GB, and
a line with more is refused. A year's 60,000 attempts are marked again in about half a second, or in
about 5 s if each card has 30 more `=` lines. The list of lessons and the practice open at least as
quickly.

## What is proved

The proofs begin once the files have been read and the text has been split into words, and end before
anything is drawn. They cover the runs that finish, and say nothing of time or memory.

- Once its signs are read, an answer is marked right just if one of its card's `=` lines permits it,
  with its linked choices agreeing.
- The correction is a permitted sentence, and none needs fewer word changes. Ties go to the nearest
  spelling, and then to the fewest accent mistakes. Accent mistakes alone never cost a word change.
- In a drill, keys that are right for one `=` line alone are right for its card.
- A drill records each answer that has a word, with its mark, and never changes or drops an earlier
  one. A session that fails to save is kept, and saving is tried once more when the screen closes.
- Marking an attempt again, by the same card and the same build, gives the mark that it got in the
  drill. If the card only gains lines, no attempt gains a word change, a right one stays right, and no
  card comes due sooner.
- The review lists just the answers that have a word, aren't right and still have a card. Each is there
  once, with the number of times that it was given, and is declined just if the teacher declined it.
- Adding an answer puts at most one `=` line into the teacher's file, and keeps every other byte.
  That the added text has no line break is checked each time.
- Given a learner's answers in order, their due dates follow the table above. Another learner's
  sessions and repeats on the same day change none of them.
- Practice picks at most 20 cards, in the order above, and leaves out a due one only for 20 other due
  ones.

## What is only tested

- Tests check how the teacher's file and its patterns are read, what counts as a word, an accent or a
  look-alike, how near two spellings are, and which answers the review lists as one.
- They check the table of signs, that a permitted sentence is right when it's typed with signs, and that
  saved keys become right when a line for them is added.
- They check that an added line says what the teacher typed, goes under the right card and leaves it
  its old lines, and the number of attempts that the screen then calls right.
- They check whose a session is, its day and its order, and the counts in the list of lessons.
- They check that each answer is saved and read back, even with kills, failing disks and two users at
  once. A shared folder's permissions are tried on a simulated disk, and not with real accounts.
- They check the screens and their keys. test/run.stet types into the built program, at large sizes too.

Many of these tests compare the program with a plain model, on generated input. To check everything,
run `stet prove --thorough` and then `stet test --thorough --scripts`.

## The code

| In src/ | What it does |
|-|-|
| words, quotes, accents, look_alikes | Split text into words, and say which are the same. |
| syntax, pattern, deck | Read the teacher's file. |
| links, nearest, repair, edit_distance, marking | Find and count the cheapest repair. |
| signs, own_signs, typing | Turn a learner's keys into an answer with accents. |
| drill, sessions | Record attempts. |
| remarking, bare_letters, gradebook, review | Mark attempts again, and gather the unrecognized ones. |
| schedule, lessons, practice | Work out what's due, count it by lesson and pick a round. |
| course | Reads and writes the folder. |
| app, view, screens/, feedback, main | Run the interface. |
| proofs/ | Holds the lemmas behind the claims. |
