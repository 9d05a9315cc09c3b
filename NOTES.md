# Notes

## Open questions
- The spec names a teacher and a learner, but no sign-in. Both use the same program here, so anyone
  who can write to a course's folder can add an answer to it.
- The spec reports accent mistakes separately, and doesn't say what they cost. Here they aren't word
  changes, but an answer that has one isn't right either. It's counted in a column of its own.
- The spec doesn't mention capitals or punctuation. Here neither is marked.

## Rules that must always hold
1. Every sentence that my teacher's pattern allows is accepted, and no other is.
2. Linked choices agree, both in what's accepted and in what I'm shown.
3. The correction is always a permitted sentence, and none needs fewer word changes.
4. An accent mistake is reported by itself, and never counted as a word change.
5. No answer that I gave is lost, and each unrecognized one reaches the teacher.
6. Once the teacher adds an answer, earlier attempts are marked again, and none gets worse.
7. Adding an answer changes nothing else that the teacher wrote.
