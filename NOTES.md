# Notes

## Open questions
- **What do the recordings look like?** The spec doesn't say. They're taken to be terminal
  transcripts, as `script` writes them or as someone pasted them. A transcript doesn't mark what was
  typed, so that's worked out from the shape of each line.
- **What happens after an answer is withheld?** The spec only says that it isn't reused. The replay
  takes the release's default and says so, and stops that session if there is none.
- **What is the tolerance?** None is given, so it's 0.1% of the old figure unless an option sets it.

## Rules that must always hold
1. An old answer is never typed at a question that has other units.
2. An old answer is never typed on a guess: not when two recorded questions match a live one about
   equally well, and no result rests on one that two live questions match about equally well.
3. Where the old session accepted a default, the old value is typed, and a changed default is
   reported.
4. Every recorded answer is listed once, as used or unused, and none is used twice.
5. A session is only called the same if it ran to its end and every old figure came back within
   tolerance.
6. Every difference is in exactly one group of the summary.
7. No release is left running, and one that hangs can't hold up the other sessions.
