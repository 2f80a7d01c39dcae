# Notes

## Open questions
- **Should the language's words and messages be in Indonesian?** The spec doesn't say. They are in English, as in the languages that pupils go on to. Texts and comments may be in any language.
- **Is storage set aside for a child, or only capped?** It is capped, like steps. An owner that promises its children more than it has can run out itself, and that goes for the teacher too.
- **Whose storage has run out when one large value would pass several limits?** The one with the least room left, and the outermost of those if they tie. Otherwise a pupil could end the lesson by asking for one enormous list.

## Rules that must always hold
1. One pupil's program can't spoil the lesson for the others, whether it loops forever, hoards storage, prints without end or makes no sense.
2. Starting children never gains me time or storage: whatever a child uses counts against every ancestor.
3. No program ever spends more steps, or holds more storage, than it was allowed.
4. When allowances run out together, control returns to the outermost owner.
5. My program gives the same output and step count however it is cut into slices.
6. The report shows what each pupil really printed and spent, and no pupil can forge a line of it.
