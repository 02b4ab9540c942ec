# Notes

## Open questions about the spec
- **Which course settings are there?** The spec names none. The program has four: the most and the fewest keys in a box, when a box splits, and which key moves up. They come from the command line, so a student's file can't change them.
- **Are B+ trees meant too?** Taken as no. Each key appears once, and a split moves its key up without leaving a copy.
- **What if a step inserts a key that's already there?** No drawing can add exactly that key and stay in order, so the step is a mistake, and the tree that's offered is the unchanged one.
- **Is a step with an unclear drawing "faulty"?** Taken as yes, so it can get the correct next tree. The first mistake in the algorithm then gets one too.

## Rules that must always hold
1. A correct step is never marked wrong, whichever of the course's splits I chose.
2. A step never passes unless it keeps all the earlier keys and adds exactly the stated one.
3. A step never passes if its keys are out of order, a box is too full or too empty, its leaves are at different depths, or it splits in a way that the course doesn't allow.
4. An unclear line is reported as a drawing problem. It's never guessed at, and never counted as a mistake in the algorithm.
5. The tree that I'm offered for my first faulty step is right: if I copy it in, the step passes.
