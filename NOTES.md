# Notes

## Open questions
- **Do the machines already have a reader with a format of its own?** SPEC.md names none, so the
  file's layout is ours.
- **What should a link to an excluded topic do?** The build is refused. Dropping the link would
  leave a sentence such as "First do this" that leads nowhere.
- **What should happen to a procedure whose warning is excluded?** The build is refused. Dropping
  the procedure would hide the mistake, and the warning's text was written for other machines.

## Rules that must always hold
1. A help button that has ever shipped still opens its topic, or a replacement that we declared.
2. No link, index entry or button leads to a topic that the machine's file doesn't have.
3. Nobody is shown a procedure without first being shown the warnings that it requires.
4. A machine's file has all the topics that apply to its model, and no others.
5. A help file reads back as it was compiled, and a damaged one is refused and not shown.
6. A build writes the whole edition or nothing, and never touches an edition that's already there.
