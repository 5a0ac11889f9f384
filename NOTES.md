# Notes

## Open questions
SPEC.md is a brief, so these are my decisions. Each takes the cautious reading.
- **What does each right need?** Reading needs a fresh report. Changing a setting also needs setup mode and an attending operator. Moving an axis also needs closed doors and that operator's confirmation. Should reading work without a fresh report, to diagnose a machine whose reports have stopped?
- **How fresh is fresh?** Under 10 seconds old, by the time at which the machine observed it. The machine's clock may be up to 1 second ahead. Do the builder's safety engineers want less?
- **Who is the local operator?** Whoever the machine's report names. Confirmations come from the machine's own panel, under the machine's key, so neither the owner nor a technician can give one from afar.
- **What's the original value of a setting that was approved and then edited again?** The value that the machine held before that later edit, which is normally the approved one. After 10, 20 (approved), 30 and 40, the list says 20.
- **May a window open while a restoration list is outstanding?** No, since it would take the leftover values for originals. The owner or the machine first says that the list has been dealt with.

## Rules that must always hold
1. A technician gets no further into my machine than the window that I opened for them, and not after it has ended.
2. A stale or missing report never satisfies a condition.
3. No axis is told to move unless the machine is in setup mode, with its doors closed and an operator attending.
4. Once movement rights drop, only a new confirmation from the local operator restores them.
5. The restoration list gives each unapproved change's original value, however often it was edited.
6. A command reaches my machine at most once, and only if it's still allowed at that moment.
7. No other customer can see or change my machines and windows.
