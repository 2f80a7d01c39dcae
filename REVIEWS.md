# Reviews

## 2027-01-07, at 15b76b3

### What was tried
- `random` and `--seed` at and beyond their limits, and 300,000 rolls against the ticket's formula.
- 2,000 generated programs with nested tasks and dice, run whole and under three policies that slice steps and storage, with and without checks, and with the checks reversed. Output, steps, peaks and verdicts always agreed.
- 28 kinds of odd file or name, by folder and by pattern, and files that were replaced while the lesson started.
- Files near a million bytes, 20,000 pupils with 100 checks, and programs that hoard or fragment storage. None took more than 9 seconds or 370 MB.
- A policy and checks from a pipe, the options' extremes, and output that's full or closed.

No bug was found in the language, the allowances, the dice or the judging. Both bugs are in taking the pupils' files by name. Neither showed when the teacher named the folder.

### Bugs
**1. A pupil's file name can change the class's marks, or stop the lesson.**
- Input: `checks.txt` has `f(3) == 6`. In the class's folder beside it, `ani.gil` has `fn f(n) { return 2 * n }` and `budi.gil` has `fn f(n) { return 0 }`. Budi also leaves `.k.gil`, which has `f(3) == 0`, and an empty file named `--checks=.k.gil`. In that folder, the teacher runs `giliran --checks ../checks.txt *.gil`.
- Right answer: Ani gets 1/1 and Budi 0/1, or the command line is refused. By rules 1 and 9, Budi can't spoil Ani's mark or pass with a wrong answer. It's the shell that puts the name among the options, but the teacher did name the checks to use.
- What happened: the teacher's checks were dropped with no warning. Ani got 0/1, Budi got 1/1, and the exit code was 0.
- Likewise, a file named `--policy=.p.gil` ran a pupil's own policy, under which Ani "never ran". One named `-x.gil` stopped the lesson with `unknown option -x`.

**2. A file that's replaced by a pipe as the lesson starts hangs the command.**
- Input: `giliran class/ani.gil class/budi.gil`, as `class/*.gil` gives, while Budi keeps swapping his file with a pipe. With any program in `real`, he runs this Python in the folder:

      import os
      while True:
          os.mkfifo("q"); os.rename("q", "budi.gil")
          os.link("real", "q"); os.rename("q", "budi.gil")

- Right answer: Budi's program runs or fails, and Ani gets her report. NOTES.md says that a pipe fails only that pupil.
- What happened: four runs of five hung. One was left for five minutes after the swapping had stopped, and printed nothing. Given the folder, all 300 runs reported.

### For the owner to decide
These look deliberate, but could hurt someone. Each was tried.
1. **Should a link be followed when a pattern names it?** Under `class/*.gil`, Budi's link to `ani.gil` got Ani's marks. A link to a file outside the folder put its first word in the report, in a syntax error. A pupil whose file was a link to the checks had no row at all. Given the folder, a link just fails its pupil.
2. **Should one runaway check cost a pupil the later marks?** Take a recursive factorial that never ends for 0, and the checks `f(0) == 1` and `f(5) == 120`. It gets 1/2 by default. Under policies/short-first.gil it gets 0/2, with both `not judged`. Even by default, in a class of 40, eleven checks that print without end leave a twelfth, correct one unjudged. The table's `Passed` doesn't tell these from wrong answers.
3. **Should one pupil's extra files shrink everyone's share?** Beside 400 empty `.gil` files, that factorial also falls from 1/2 to 0/2. Beside 125,000, the lesson doesn't start.
4. **Should every check get the same rolls?** NOTES.md asks this too. However often `dice() == 2` is checked, `fn dice() { return 2 }` passes just as a real die does.
5. **May slices change what a task rolls?** SPEC.md says that slices change no output, but the ticket has tasks share their dice. A task that prints two of `random(100)`, whose owner rolls after each pause, prints `71 94` in one turn and `71 86` in turns of 2 steps.
6. **Should a parameter named `random` hide the builtin?** NOTES.md asks this too. `fn play(random) { return random(6) }` now rolls a die and ignores the function that it's given, with no warning.
7. **Should a folder's `BUDI.GIL` be passed over in silence?** A file whose ending is in capitals gets no row and no message.

The warnings in README.md about names that look alike, narrow screens and slow steps were settled in an earlier ticket.

## 2027-01-07, at 3e2387c

The code is as it was for the review above, so this one looked elsewhere.

### What was tried
- 10,000 generated programs against a separate model of LANGUAGE.md's operators, loops, texts and lists. Their output always agreed, and so did whether they failed.
- 40,000 damaged programs, inspected after each of their first 400 steps, and 5,000 damaged files of checks. None crashed the command.
- Both policies at the least lesson that NOTES.md says they need, and the default one above it, with nine unruly programs, 1 to 40 pupils, and with and without checks. The policy finished in all 3,564 lessons.
- Lists nested two million deep, 160,000 `break`s in a loop, 55,000 `else if`s, and output with control characters or marks that reverse text.
- A folder for each pupil, files that come and go while a folder is listed, what one check can learn of another, and the real memory of paused tasks.

### Bugs
**1. What an earlier check printed can change a later verdict.**
- Input: `giliran budi.gil --checks checks.txt`. Budi's helper task makes the mistake of calling `output` on a task of its own:

      fn idle() {}
      fn peek() { output(start(idle)) }
      fn safe() { return run(start(peek), 20, 100) }
      fn count() { for i in 0..200 { print(i) } }

  The first and third checks are the same:

      safe() == "failed"
      count() == nothing
      safe() == "failed"

- Right answer: 3/3. By rule 10, a verdict never depends on other checks.
- What happened: check 1 passed, but the report has `check 3, safe(): gave "needs steps", not "failed"`, and 2/3. A check that returned the helper's `steps` gave 11 alone, and 12 after a check that printed one line of 34 characters. So swapping those two checks changed the mark.

**2. One pupil's broken link can stop the lesson for everyone.**
- Input: each pupil has a folder, with `class/ani/main.gil` and `class/citra/main.gil` holding `print(1)`. Budi runs `ln -s budi class/budi`, an easy slip that makes a link to itself. The teacher runs `giliran class/*`.
- Right answer: Budi fails, and the others get their report. NOTES.md says that a broken link fails only that pupil. That's what happens if the link leads to a missing name, or if it loops and is called `budi.gil`.
- What happened: there was no report, just `giliran: "class/budi": the path or the operation is invalid` and exit code 2. A link to a name of 300 letters also stopped the lesson, with `access is denied` and advice to edit package.stet.

### For the owner to decide
Each was tried.
1. **Is it acceptable for the default storage to take twice the 450 MB that README.md gives?** That figure is only a measurement, but a teacher would size a server by it. Alone in a default lesson, a generated 99 KB program took 970 MB, and the one below took 690 MB. So did a class of 40 copies of it. One such pupil among 40 did no harm.

       fn down() { if my_steps() < 24000 { down() } }
       fn hold() {
         if my_steps() < 6000 { hold() }
         down()
         while true {}
       }
       while true { run(start(hold), 33100, 9999) }

2. **With a folder for each pupil, may one take another's name?** Under `class/*`, Budi's `class/budi/ani.gil` is reported as `ani`. Ani, who called her file `main.gil` as Citra did, is reported as `class/ani/main.gil`. Nothing in the report leads back to Budi.
3. **Should a named folder with no `.gil` file be passed over in silence?** Under `class/*`, Dewi's folder holds only `main.gil.txt`, and she gets no row and no message.
4. **Should a carriage return alone end a line?** A file with such line endings that begins with a comment is all taken for that comment. It prints nothing, and is reported as `done`.
