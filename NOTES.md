# Notes

## Rules that must always hold
1. A technician gets no further into my machine than the window that I opened for them, and not after it has ended or they've been dismissed. When a dismissal gets 204, the member that it named was a technician or still had a window open, and now has none.
2. A stale or missing report never satisfies a condition. Nothing is allowed on one that's stale or too far ahead by the server's clock, whichever way that clock has been set.
3. No axis is told to move unless the machine is in setup mode, with its doors closed and an operator attending. An empty badge is never an attending operator.
4. Once movement rights drop, only a new confirmation from the local operator restores them, and a move that was waiting never leaves. A confirmation only covers the window, the axes and the limits that stood when it was given.
5. A command reaches my machine at most once, and only if its right holds and the window's scope allows it at that moment. It can't start once its report is stale or its window's time has run out.
6. However the window's earlier moves ended, no move leaves that could carry an axis past the limit that it's heading for.
7. The restoration list gives each unapproved change's original value, however often it was edited. Once the window has closed, the list only changes by losing a setting that I approved, and once it's marked as dealt with, it never changes.
8. A change is only approved while a fresh report shows its value.
9. I can't mark a list as dealt with while one of its changes is under way.
10. Only a member whom the admin has admitted, or who already owns a machine, can register one.
11. No other customer can see or change my machines and windows, and no technician can see another's.
12. No other customer's windows can stop me from closing mine, or my machine from being given its list, even after a restart.

## Other rules
- Reading needs a fresh report, even to diagnose a machine whose reports have stopped. README.md's first table has what the other rights need.
- A report is fresh while it's under 10 seconds old, by the time at which the machine observed it. The machine's clock may be up to 1 second ahead.
- For up to a minute after the server's clock is set back, a write also goes by the latest time that the clock had shown. So a report that's fresh by the clock may get `stale` meanwhile, and a window that's opened then is dated by that later time.
- The local operator is whoever the machine's report names. Confirmations come under the machine's key, so a technician can't give one. But the owner is shown that key, and whoever has a copy can report and confirm from afar.
- A machine has one open window at a time, and a window has one technician. To change its level or length, close it and open another. Its scope can be replaced while it's open, but not taken away.
- A command is refused as `window_closed` or `beyond_window` first, then as `outside_scope` or `outside_range`, and only then for the machine's conditions or anything else. A waiting command is canceled with the first of those reasons too.
- A new scope doesn't call back a command that was already sent, and doesn't put back a setting or an axis that's now outside it. Such an axis may still move toward its range, or by 0.
- Travel only counts the window's own moves, and never the last window's, even one that's still running. An outcome still counts after the window has closed.
- A scope's names and `values` are matched byte for byte, and `-0` is a decimal that equals 0. A `scope` of null is no scope, but a null or an unknown field inside one gets 400, so that a slip can't allow any value.
- A bad scope's 400 comes before a 403, a 404 or a 409.
- A factory is one account. Accounts, machines, windows and commands are never deleted, and a password can't be changed or reset.
- Admission is never withdrawn, and shows the admin nothing of the owner's. A member who hasn't been admitted gets 403 `not_admitted` from `POST /machines`, even if the body has a mistake. That goes for the admin and technicians too, who can be admitted like anyone else.
- A dismissed technician can no longer see their windows. The admin can see nobody's.
- If a dismissal is cut short, a window that it missed sends nothing, but looks open until its machine reports or the dismissal is sent again. While there's one, appointing them gets 409 `still_dismissing`.
- One command waits at a time, and another is refused as `another_command_waiting`. A waiting command is canceled for good as soon as its right drops.
- A command is never sent again. If the answer that had it is lost, it stays `sent` with no outcome.
- A report that's stale, ahead of the clock or no newer than the last gets 200 with that `receipt`, and gives no rights and no command. If its conditions differ from the last one's, it disputes that report, and every right is gone until a newer one is accepted. Otherwise it drops movement if its `sequence` is past the last one's.
- A report that can't be read gets 400, and disputes the last one in the same way, whatever its `sequence`. So a machine that sends an unknown field or value allows nothing.
- A report that's too large or can't be saved counts as lost, and leaves the last one standing, for under 10 seconds. The machine is trusted to count it, so that the next report's `sequence` shows the gap: if it uses the number again, a waiting move leaves. It's also trusted to repeat a withdrawal until that gets 204, since nothing shows that one was lost.
- A badge is empty if it has nothing but blanks and control characters (U+0000 to U+001F, and U+007F to U+009F). A report that has one can't be read, and a confirmation that has one gets 400. One that the first release saved counts as nobody.
- Replacing a machine's key forgets its last report.
- A change to a setting that the next report doesn't list is canceled as `setting_not_reported`. If that report's `observed_at` is before the window opened, it's canceled as `no_fresh_report`, since the value may be the last window's leftover. That goes by the machine's clock, so one that's a second fast can hide a restoration in the second before the window.
- A setting stays on the restoration list even if the machine says that the edit failed, or it was edited back to its original.
- If a setting is approved and then edited again, its original is the value that the machine held before that later edit, which is normally the approved one. After 10, 20 (approved), 30 and 40, the list says 20.
- No window opens while a restoration list is outstanding, since it would take the leftover values for originals. The owner or the machine first says that the list has been dealt with, or the owner approves all that's on it.
- A window whose `opened_at` is more than a minute ahead of the server's clock allows nothing, and closes as `expired`, whoever closes it. Its `closed.at` is by that clock, so it comes before `opened_at`.
- Closing a window doesn't wait for a command that was just sent, which may still start until its `start_by`.
- A change to a setting is under way from when it's sent until a later report of that machine is accepted or its `start_by` is reached, whichever is first. A dispute or a new key doesn't end that, and nor does the machine's own mark, which is never held up. The owner's mark of that closed window gets 409 `change_under_way` meanwhile, even if the machine has marked it already.
- The owner can approve a change only while the window is open or its list is outstanding, by its latest value, and while the last accepted report is fresh, undisputed and lists that exact text. The refusals come in this order: `window_closed`, `not_changed`, `another_value`, `no_fresh_report`, `not_applied`. So a setting that the machine has already put back gets `not_applied`. An approval stays, whatever is reported later, even if the machine puts the setting back before it hears of the shorter list.
- A change is `applied` if the last report that was accepted after it was sent, and while its window was open or its list outstanding, lists the setting with that value.
- The first release didn't note which change was under way, or which setting a report left out. So after an upgrade, until a machine's next report is accepted, an approval gets `no_fresh_report`, and a change that isn't `applied` counts as under way for 11 seconds from when it was sent, or until its window's time runs out.
- Earlier releases didn't compare reports with a closed window's changes. So on a list that's outstanding at the upgrade, an approval gets `no_fresh_report` until the machine's next report is accepted.
- A full service's 507 for a new window, scope or command comes after any other refusal. A command that gets it isn't saved, and a narrower scope gets it too, so close the window instead.
- An owner may have 1,000 machines, and a machine 10,000 windows. A window may have 10,000 commands, counting refused ones, and change 500 settings.
- A badge, or the name of a setting, an item or an axis, may take 80 bytes, a machine's name, a setting's value or a bound 200, and an output 4,000. A distance or an axis's limit fits in 32 bits, with its sign. A report may take 1 MiB, and any other body 64 KiB, which is the only limit on how many `values` a scope lists.
