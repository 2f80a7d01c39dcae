# Reviews

## 2027-01-07, at 15b76b3

### What was tried
- `random` and `--seed` at and beyond their limits, and 300,000 rolls against the ticket's formula.
- 2,000 generated programs with nested tasks and dice, run whole and under three policies that slice steps and storage, with and without checks, and with the checks reversed. Output, steps, peaks and verdicts always agreed.
- 28 kinds of odd file or name, by folder and by pattern, and files that were replaced while the lesson started.
- Files near a million bytes, 20,000 pupils with 100 checks, and programs that hoard or fragment storage. None took more than 9 seconds or 370 MB.
- A policy and checks from a pipe, the options' extremes, and output that's full or closed.

No bug was found in the language, the allowances, the dice or the judging. Both bugs are in taking the pupils' files by name. Neither showed when the teacher named the folder.

### Bugs
**1. A pupil's file name can change the class's marks, or stop the lesson.**
- Input: `checks.txt` has `f(3) == 6`. In the class's folder beside it, `ani.gil` has `fn f(n) { return 2 * n }` and `budi.gil` has `fn f(n) { return 0 }`. Budi also leaves `.k.gil`, which has `f(3) == 0`, and an empty file named `--checks=.k.gil`. In that folder, the teacher runs `giliran --checks ../checks.txt *.gil`.
- Right answer: Ani gets 1/1 and Budi 0/1, or the command line is refused. By rules 1 and 9, Budi can't spoil Ani's mark or pass with a wrong answer. It's the shell that puts the name among the options, but the teacher did name the checks to use.
- What happened: the teacher's checks were dropped with no warning. Ani got 0/1, Budi got 1/1, and the exit code was 0.
- Likewise, a file named `--policy=.p.gil` ran a pupil's own policy, under which Ani "never ran". One named `-x.gil` stopped the lesson with `unknown option -x`.

**2. A file that's replaced by a pipe as the lesson starts hangs the command.**
- Input: `giliran class/ani.gil class/budi.gil`, as `class/*.gil` gives, while Budi keeps swapping his file with a pipe. With any program in `real`, he runs this Python in the folder:

      import os
      while True:
          os.mkfifo("q"); os.rename("q", "budi.gil")
          os.link("real", "q"); os.rename("q", "budi.gil")

- Right answer: Budi's program runs or fails, and Ani gets her report. NOTES.md says that a pipe fails only that pupil.
- What happened: four runs of five hung. One was left for five minutes after the swapping had stopped, and printed nothing. Given the folder, all 300 runs reported.

### For the owner to decide
These look deliberate, but could hurt someone. Each was tried.
1. **Should a link be followed when a pattern names it?** Under `class/*.gil`, Budi's link to `ani.gil` got Ani's marks. A link to a file outside the folder put its first word in the report, in a syntax error. A pupil whose file was a link to the checks had no row at all. Given the folder, a link just fails its pupil.
2. **Should one runaway check cost a pupil the later marks?** Take a recursive factorial that never ends for 0, and the checks `f(0) == 1` and `f(5) == 120`. It gets 1/2 by default. Under policies/short-first.gil it gets 0/2, with both `not judged`. Even by default, in a class of 40, eleven checks that print without end leave a twelfth, correct one unjudged. The table's `Passed` doesn't tell these from wrong answers.
3. **Should one pupil's extra files shrink everyone's share?** Beside 400 empty `.gil` files, that factorial also falls from 1/2 to 0/2. Beside 125,000, the lesson doesn't start.
4. **Should every check get the same rolls?** NOTES.md asks this too. However often `dice() == 2` is checked, `fn dice() { return 2 }` passes just as a real die does.
5. **May slices change what a task rolls?** SPEC.md says that slices change no output, but the ticket has tasks share their dice. A task that prints two of `random(100)`, whose owner rolls after each pause, prints `71 94` in one turn and `71 86` in turns of 2 steps.
6. **Should a parameter named `random` hide the builtin?** NOTES.md asks this too. `fn play(random) { return random(6) }` now rolls a die and ignores the function that it's given, with no warning.
7. **Should a folder's `BUDI.GIL` be passed over in silence?** A file whose ending is in capitals gets no row and no message.

The warnings in README.md about names that look alike, narrow screens and slow steps were settled in an earlier ticket.
