# Many Right Translations

A translation drill for the terminal. It accepts every wording that a teacher allows, and corrects
you toward the one that you were closest to writing.

    Translate  I bought a new computer.

    Answer     compre un computadora nueva
    Nearest    Compré una computadora nueva.

               ✗ 1 word change, 1 accent mistake
    Words      change “un” to “una”
    Accents    compre → compré

## Running it

    stet build
    tmp/main examples/spanish --name Ana

| Key | Screen | There |
|-|-|-|
| `d`, `m` | A drill, in order or mixed | Type an answer and press Enter, or Tab to be shown one. After the round, `a` asks the missed ones again. |
| `s` | Saved sessions | Enter opens one. Every attempt has today's mark, and says if it had another at first. |
| `r` | Unrecognized answers, for the teacher | `a` adds one, which you can edit first, and earlier attempts are marked again. `x` declines one, or takes that back. |

Escape goes back, and `q` quits from the menu.

## Writing a course

A course is a folder with a file `sentences.txt`. A `?` line is a sentence to translate, each `=`
line below it is a pattern of right answers, and a `#` line is a comment.

    ? The cat is black.
    = {g: El|La} gat{g: o|a} es negr{g: o|a}.

    ? We're going to the cinema tomorrow.
    = {t: Mañana|} [nosotros|nosotras] vamos [a ir] al cine {t: |mañana}.

| Write | For |
|-|-|
| `(coche\|carro)` | One of these. |
| `[yo]`, `[tú\|vos]` | One of these, or nothing. |
| `{g: el\|la} {g: gato\|gata}` | Linked choices. All those with the same name on a line take the option in the same position. An empty option lets a word move. |
| `\(` | The character itself. |

Groups can nest, and can be part of a word. Spaces in them count, apart from those after a link's
colon, so write `cansad(o|a)` without any.

An answer that the teacher adds becomes a new `=` line. Each session is a file in the course's
`sessions/` folder, so a class can share the folder, or send the teacher files to copy into it.

A pattern's sentences are never listed, so it can allow any number of them. But the work multiplies
for links that all overlap at one spot, and for groups within one word. Twelve overlapping links of
two options load in 0.1 s, and sixteen take 3 s and 700 MB. A year's 60,000 attempts are marked
again in a quarter of a second.

## What's proved

For any pattern and any answer, once they've been read into words (`Key.correct` in
src/marking.stet):

- Every sentence that the pattern allows, with its linked choices agreeing, is marked right, and
  nothing else is.
- The repairs turn the answer into such a sentence, and none can be reached by adding, removing or
  replacing fewer words. The mark gives that number.
- Accent mistakes are counted apart, and an answer that has no other mistakes needs no word change.

The proofs cover the runs that finish, and say nothing of time or memory.

## What's only tested

- Reading a pattern, splitting text into words, and deciding what's an accent. Marks are compared
  with those of a model that lists every sentence of a generated pattern.
- Drawing the correction. A test copies it back in, and expects it to be right.
- Saving sessions, gathering answers, adding one and marking again. The tests include kills, failing
  disks and two users at once.
- The screens and their keys. test/run.stet types into the built program, at large sizes too.

## The code

| In src/ | What it does |
|-|-|
| words, syntax, pattern, deck | Read the teacher's file. |
| links, nearest, repair, marking, proofs/ | Find and count the cheapest repair. |
| drill, sessions, gradebook, review | Record attempts, mark them again and gather them. |
| course | Reads and writes the folder. |
| app, view, screens/, feedback, main | The interface. |
