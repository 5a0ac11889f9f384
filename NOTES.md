# Notes

## Rules that must always hold
1. A technician gets no further into my machine than the window that I opened for them, and not after it has ended or they've been dismissed. When a dismissal gets 204, the member that it named was a technician or still had a window open, and now has none.
2. A stale or missing report never satisfies a condition. Nothing is allowed on one that's stale or too far ahead by the server's clock, whichever way that clock has been set.
3. No axis is told to move unless the machine is in setup mode, with its doors closed and an operator attending. An empty badge is never an attending operator.
4. Once movement rights drop, only a new confirmation from the local operator restores them, and a move that was waiting never leaves. A confirmation only covers the window, the axes and the limits that stood when it was given.
5. A command reaches my machine at most once, and only if its right holds and the window's scope allows it at that moment. It can't start once its report is stale or its window's time has run out.
6. However the window's earlier moves ended, no move leaves that could carry an axis past the limit that it's heading for.
7. The restoration list gives each unapproved change's original value, however often it was edited. Once the window has closed, the list only changes by losing a setting that I approved, and once it's marked as dealt with, it never changes.
8. A change is only approved while a fresh report shows its value.
9. I can't mark a list as dealt with while one of its changes is under way.
10. Only a member whom the admin has admitted, or who already owns a machine, can register one.
11. No other customer can see or change my machines and windows, and no technician can see another's.
12. No other customer's windows can stop me from closing mine, or my machine from being given its list, even after a restart.

## Other rules
These are the rules that neither SPEC.md nor README.md gives.

### People
- A factory is one account, and a password can't be changed or reset.
- A member who hasn't been admitted gets 403 `not_admitted` from `POST /machines`, even if the body has a mistake. That goes for the admin and technicians too, who can be admitted like anyone else.
- An owner sees their own machines, with their windows and commands. A technician sees their own windows and commands, and the machine's name, but not while they're dismissed. The admin sees nobody else's.
- A technician learns about a machine's state from an open window, and from a closed one's `applied` while its list is outstanding.
- If a dismissal is cut short, a window that it missed sends nothing, but looks open until its machine reports or the dismissal is sent again. While there's one, appointing the technician gets 409 `still_dismissing`.

### Windows and scopes
- A machine has one open window at a time. A window's machine, technician, level and `ends_at` never change, so close it and open another.
- Closing a window doesn't wait for a command that was just sent, which may still start until its `start_by`.
- A new scope doesn't call back a command that was already sent, and doesn't put back a setting or an axis that's now outside it. Such an axis may still move toward its range, or by 0.
- A move's outcome counts toward travel even after the window has closed.
- A scope's names and `values` are matched byte for byte, and `-0` is a decimal that equals 0. A `scope` of null is no scope, but a null or an unknown field inside one gets 400, so that a slip can't allow any value. A bad scope's 400 comes before a 403, a 404 or a 409.

### Reports and confirmations
- A report is accepted if it's fresh, and newer than any fresh one that's saved. Any other gets 200 with the `receipt` `stale`, `ahead_of_clock` or `out_of_order`. It gives no rights and no command, and its settings don't count.
- If such a report gives another mode, door state or operator than the saved one, it *disputes* that report, and every right is gone until a newer one is accepted. Otherwise it drops movement if its `sequence` is past the saved one's.
- A report that can't be read, as with an unknown field or value, gets 400, and disputes the saved one whatever its `sequence`.
- A report that's too large or can't be saved counts as lost, and leaves the saved one standing, for under 10 seconds. Only the gap in the next report's `sequence` shows that, so if the machine uses the number again, a waiting move leaves.
- A badge is empty if it has nothing but blanks and control characters (U+0000 to U+001F, and U+007F to U+009F). A report that has one can't be read, and a confirmation that has one gets 400.
- A confirmation is accepted if a `move` window is open, the machine meets the other conditions for moving, and the operator whom its report names answers the current `prompt`. It counts for that machine alone. Each drop starts a new prompt, so an earlier answer never counts again.
- Replacing a machine's key forgets its last report.

### Commands
- A command is refused as `window_closed` or `beyond_window` first, then as `outside_scope` or `outside_range`, and only then for the machine's conditions or anything else.
- One command waits at a time, and another is refused as `another_command_waiting`. It leaves in the answer to its machine's next accepted report. If its right drops before then, it's canceled for good, with the first of the reasons above.
- If the answer that had a command is lost, the command stays `sent` with no outcome.
- A change to a setting that the next report doesn't list is canceled as `setting_not_reported`. If that report's `observed_at` is before the window opened, it's canceled as `no_fresh_report`, since the value may be the last window's leftover. That goes by the machine's clock, so one that's a second fast can hide a restoration in the second before the window.

### Changes and restoration lists
- A setting's original is its value in the report that its first change answers. If it's approved and then edited again, the original is taken afresh, and is normally the approved value. After 10, 20 (approved), 30 and 40, the list says 20.
- A setting stays on the list even if the machine says that the edit failed, or it was edited back to its original.
- A closed window's list is *outstanding* until it's empty, or the owner or the machine has marked it as dealt with. No window opens on that machine meanwhile, since it would take the leftover values for originals. A list can't be marked before its window has closed, and `restored_at` is the time of the first mark.
- A change is `applied` if the last report that was accepted after it was sent, and while its window was open or its list outstanding, lists the setting with that value.
- The owner can approve a change only while the window is open or its list is outstanding, by its latest value, and while the last accepted report is fresh, undisputed and lists that exact text. The refusals come in this order: `window_closed`, `not_changed`, `another_value`, `no_fresh_report`, `not_applied`. So a setting that the machine has already put back gets `not_applied`.
- An approval neither reopens a window nor marks its list, and it stays whatever is reported later.
- A change to a setting is *under way* from when it's sent until a later report of that machine is accepted or its `start_by` is reached, whichever is first. A dispute or a new key doesn't end that, and nor does the machine's own mark, which is never held up. The owner's mark of that window is refused meanwhile, even if the machine has marked it already.

### The clock
- For up to a minute after the server's clock is set back, a write also goes by the latest time that the clock had shown. So a report that's fresh by the clock may get `stale` meanwhile, and a window that's opened then is dated by that later time.
- A window that's over a minute ahead of the clock closes as `expired` whoever closes it. Its `closed.at` is by that clock, so it comes before `opened_at`.

### Data from earlier releases
- An empty badge that the first release saved counts as nobody.
- The first release didn't note which change was under way, or which setting a report left out. So on its data, until a machine's next report is accepted, an approval gets `no_fresh_report`, and a change that isn't `applied` counts as under way for 11 seconds from when it was sent, or until its window's time runs out.
- The releases before late approvals didn't compare reports with a closed window's changes. So on a list that one of them left outstanding, an approval gets `no_fresh_report` until the machine's next report is accepted.

### Limits
- A full service's 507 for a new window, scope or command comes after any other refusal. A command that gets it isn't saved, and a narrower scope gets it too, so close the window instead.
- An owner may have 1,000 machines, and a machine 10,000 windows. A window may have 10,000 commands, counting refused ones, and change 500 settings.
- A badge, or the name of a setting, an item or an axis, may take 80 bytes, a machine's name, a setting's value or a bound 200, and an output 4,000. A distance or an axis's limit fits in 32 bits, with its sign. A report may take 1 MiB, and any other body 64 KiB, which is the only limit on how many `values` a scope lists.
