# Many Right Translations

A translation drill for the terminal. It accepts every wording that a teacher allows, and corrects
you toward the one that you were closest to writing.
