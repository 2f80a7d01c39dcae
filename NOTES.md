# Notes

## Rules that must always hold
[README.md](README.md#limits) gives their limits.
1. One pupil can't spoil the lesson for the others, whether their program loops forever, hoards storage, prints without end or makes no sense. However large their file is, the class still gets its report, and nothing that they leave in the class's folder hangs the lesson or replaces the teacher's options.
2. Starting children never gains time or storage: whatever a child uses counts against every ancestor. So whatever a check uses counts against its pupil and the lesson.
3. No program ever spends more steps, or holds more storage, than it was allowed.
4. When allowances run out together, control returns to the outermost owner.
5. A whole program gives the same output and step count however it is cut into slices. So does each of its tasks, except that one can get other random numbers if its owner or a sibling draws between its turns.
6. The report shows what each pupil really printed and spent, and no pupil can forge a line of it.
7. Unless --width is 0, no line of the report is wider than it, whatever a pupil prints, returns or names their file. Joining each `+ ` line to the one before, without that mark, gives exactly the report of --width 0.
8. A check passes only if that pupil's code really gave that answer or output within the check's allowance.
9. Once judged, a verdict depends only on the pupil's file and that check with its allowance and the seed: never on the policy, the slices, classmates or other checks.
10. `random(n)` never gives a number below 0 or above n - 1.
11. The same files and options always give the same report.
12. Calling a variable that holds a function reaches that function, `push` and `pop` apart.

## Other rules that a user would notice
These are the ones that SPEC.md, README.md and LANGUAGE.md don't give.
- The language's words and messages are in English. Texts and comments may be in any language.
- `len(x)` or `text(x)` may be a statement by itself where a variable has that name. If it holds no function, the builtin's answer is dropped.
- If a program has both a function and a variable with a builtin's name, the builtin is out of reach. Calling that variable when it holds no function is a mistake.
- A child's storage is capped, and isn't set aside. So an owner that promises more than it has can run out itself, even the teacher.
- Since the least room runs out first, an owner that's nearly full is paused by a request that its child would be refused anyway. It can then need more storage than its peak shows.
- A pupil's file that's over the limit in README.md fails with `the file has more than 12,000 bytes; see --memory`, giving that lesson's limit, rounded down. At 1,000,000 there's no `; see --memory`.
- A pupil's file that has a syntax error, is too large, isn't UTF-8 or can't be read fails only that pupil. So does a pipe, a broken link, a link inside a folder, a folder that can't be listed (even the class's own), or one whose name ends in `.gil` (unless it's given as `name.gil/`).
- A name on the command line that doesn't exist stops the lesson from starting, but one inside a folder that can't be searched is taken to exist.
- An argument such as `--checks=a/b` counts as an existing path if `--checks=a` exists, but is locked or leads out of the working folder.
- Pupils come in the order of the command line, and by name within a folder. Folders within a folder aren't searched, and the files of the policy and the checks are never taken for a pupil's.
- A pupil is named after their file, or after its whole path if another file has that name or path. Control characters in a name, and bytes that aren't UTF-8, become U+FFFD. If an earlier pupil still has that name, as when a file is given twice, the later one's place in the class is added, as in `class/ani.gil #3`.
- The report puts a name in quotes unless it's made of ASCII letters, digits, `_-./'` and single spaces between them, and isn't "Pupil". In quotes, printable ASCII and the visible letters of any alphabet are shown as they are, and anything else by its number, as in `\u{200b}`.
- At any --width, a name of more than 40 columns doesn't widen the table's first column, and just pushes the rest of its own row along. Its columns are counted as for --width, with its quotes and escapes.
- The default policy keeps about a tenth of the steps for itself, and doesn't pass an unused share on to others. Waking a pupil's nested tasks for each turn comes out of that pupil's share but isn't among their reported steps, so one who nests 90,000 deep gets only about a ninth of it.
- A pupil who was given no steps is reported as "never ran". One who was running when the lesson ran out is reported as out of whatever the lesson was. One whose task the policy discarded is reported as they stood then.
- An answer that's longer than --show is cut, and the report doesn't say by how much.
- In the report, control characters other than tabs are shown as U+FFFD.
- In the checks, numbers, texts and lists are spelled as in a program, so `1_000` and `[1,]` will do, and -9223372036854775808 is too large. A number may have one minus sign. Lists may nest to any depth. Only a text may follow `prints`, and `allow` needs both `steps` and `cells`, in that order.
- Before a `(`, `program` and `allow` name a pupil's function like any other. A builtin isn't a pupil's function.
- A check's storage, with its arguments in full, has to fit its pupil's allowance before it starts. If it doesn't fit the check's own, it's judged at once as `out of memory`, with no line. One that's allowed no steps is judged as `never ran`.
- A check that ends on its pupil's last step is judged, and so is one that can't be called or doesn't fit once its 9 steps are paid.
- A check is only judged `out of memory` as it runs if its pupil has more room left than it has.
- The 200 bytes of a call count its name and all its arguments together. A printed line in a check's reason is written, and cut, as a text is.
- A pupil's function that the policy calls or starts draws from the policy's random numbers.
