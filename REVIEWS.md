# Reviews

## 2027-01-07, of 439a0c7
One bug, which takes an admitted owner and very large scopes. I found none in rights, confirmations, travel, originals, late approvals or access.

### Tried, on the built program
- **Late approvals:** after a close, an expiry (also while the server was down), a dismissal, a new key and a `kill -9`. With a change under way, and with a setting that was edited again. 100 races of two approvals, a mark and a report. Upgrades from the two releases before this one, with open, outstanding and marked lists.
- **Input:** about 40 odd reports (encodings, repeated fields, far dates, the largest `sequence`, 90,000 settings), and 23 odd scopes. 4,686 values were judged by decimal bounds of up to 200 bytes, and agreed with exact fractions.
- **Callers:** the routes about one machine, window or command, as its technician, a stranger, the admin, nobody and another machine. Twelve copies of a move at once under one idempotency key, and again after a restart.
- **Sizes and data:** 501 settings with odd text, pages of the largest scopes and outputs, a full store, a second server on the same folder, a linked folder, and a data file cut short (it warns, and keeps what's whole). README.md's walk-through runs as shown.
- **Not tried:** setting the server's clock, a full disk, and a dismissal that's cut short.

### Bug: one customer's scopes can leave the service unable to start
**Input.** Start with `STET_MEMORY=128M`. An admitted owner opens and closes windows on one machine until one gets 507, each with the scope `{"settings":{"feed":{"values":["0","1",…,"8999"]}}}`. That's 62 KB, which NOTES.md allows, and it takes about 230 windows and 2 seconds. Stop the server with SIGTERM, and start it with the same settings.

**Right answer.** It starts, since it took all of that data under the same limit. A full server still takes reports, closes windows and gives out restoration lists, and other customers depend on that. It does start again when it's been filled with shorter lists, such as 9 settings of 1,000 values each.

**What it did.** It exits with 2: "the loaded data leaves no room to serve requests within the 128 MiB memory limit. Raise STET_MEMORY or the machine's limit to at least 176 MiB". No customer is served until it's given more memory. With `STET_MEMORY=1G` the same happens after 2,017 windows and 19 seconds, and it asks for 1,412 MiB. Nothing is lost: with more memory it starts, and another customer's list is intact.

### For the owner to decide
I saw each of these happen. README.md or NOTES.md allows them, but they could hurt someone. The worst are first.

1. **A move can leave after a door has opened.** A report of an open door that's over 1 MiB gets 413, and the window keeps `move`. If the machine uses that `sequence` again once the door has closed, the waiting move leaves with no new confirmation.
2. **The badge `0000` is an operator.** It confirmed, and a move left.
3. **Two windows take an axis twice as far.** With `X` limited to 2000, a move of 2000 left in each, the second while the first had no outcome.
4. **A change can be approved after the machine has said that it's gone.** The machine reported `feed` at 80, and then at 100 with the same `observed_at`, as one with whole-second times would. That got `out_of_order`, and approving 80 got 204 and took `feed` off the list. The same happened with a report of 90 that was `ahead_of_clock`, which leaves 90 on the machine, neither approved nor listed. A report that isn't accepted disputes the last one for its mode, doors or operator, but not for its settings.
5. **A late approval races the machine.** One that puts the list back as soon as it gets it leaves the owner about a second, and then the approval gets `not_applied`. If they cross, the approval gets 204 and the repair is gone. If that was the list's last setting, the change goes on showing as `applied` too, whatever is reported, so nothing tells the owner.
6. **An original can be lost.** If the owner closes a window and marks its list before the next report, the machine is never given the list, and the next window took the leftover 80 for the original. It also took 80 from a delayed report by a clock that was 0.9 seconds fast, though 100 had been put back.
7. **One admitted owner can fill the service for good.** After the bug's 2 seconds, and before any restart, another customer's new windows, commands and narrower scopes all got 507. Windows are never deleted, and admission is never withdrawn.
8. **A delayed report undoes a dispute.** A report of `automatic` that was `ahead_of_clock` took every right away. One of `setup` with a lower `sequence` then arrived, and gave back `read` and `settings`, though not `move`.
9. **A technician learns a little after the window has closed.** While its list is outstanding, `applied` tells them whether the machine still has the value that they set.

## 2027-01-07, a second review, of 5861ca3
Three bugs. Two take an admitted owner's very large scopes, and one takes the server's clock being set back. In none did the owner's data get lost, or reach someone else.

### Tried, on the built program
- **The server's clock,** shifted for that process alone: back by 5 and 50 seconds, and forward by 2 hours and by 40 days and then back.
- **The disk,** by failing that process's calls: full, with a restart, and a failed sync as a move was leaving, which canceled the move.
- **Dismissals:** one that's killed partway through 1,004 windows, and ones of up to 2,010 windows with large scopes.
- **Memory:** stores that are full of outputs or of idempotency keys, and restarts on a store that's nearly full of scopes. One that's full of outputs still takes reports, closes windows, gives out lists and restarts.
- **An upgrade from the first release** (d77093a), after ten starts that were killed early, with a waiting move, an empty badge and a change under way.
- **Input:** 13 odd headers on a report and a withdrawal, 34 odd names through appointment and dismissal, 17 odd commands, odd cursors, and reused idempotency keys on logout, appointment and a new key. The log had no password, token or key.
- **Load:** 1,000 machines reporting beside one that floods the server (no answer took over 0.4 seconds), and their windows running out together. A new scope on a window with 10,000 moves and the longest outputs.
- **Not tried:** backups, and running behind a proxy.

In bugs 1 and 2, a large scope is `{"settings":{"feed":{"values":["0","1",…,"8999"]}}}`, as in the last review.

### Bug 1: after a restart, a window can't be closed and a machine isn't given its list
This is close to the last review's bug, but the store isn't full, and the server does start. So a fix should be checked against both.

**Input.** Start with `STET_MEMORY=128M`. Bob opens and closes 190 windows with a large scope. Ann has a lathe whose window had no scope, and has closed with `feed` on its list. Her mill has an open `move` window with a large scope, in which Tom has changed `feed`. Nothing has been refused so far. Stop the server with SIGTERM, and start it with the same settings. Ann closes the mill's window. The lathe reports, is silent for 13 seconds, and reports again.

**Right answer.** The close gets 200, and the lathe's reports get its list. Closing is how an owner ends a technician's access, and both work on a store that's full of outputs.

**What it did.** `/healthz` says `ok`, but each close gets 507, and so does every new command and the mill's report. After its silence the lathe's reports get 507 too, so it's no longer given its list. In a run with 180 windows and a few more of Ann's, her close got 507 while the mill's reports were still accepted, and their answers still had `move`, so nothing would stop a move that's under way. With `STET_MEMORY=1G`, the lathe is refused after 1,600 of Bob's windows, and the close after 1,750. With 1,800 the server starts, and stops listening within about 15 seconds.

### Bug 2: one customer's windows can keep a dismissal from closing any
**Input.** Start with `STET_MEMORY=128M`. Bob registers 180 machines, and on each opens a window for Tom with a large scope. Ann opens one for Tom with none. The admin sends `DELETE /technicians/tom`, and sends it again when it fails.

**Right answer.** 204, with all of Tom's windows closed. README.md says that a dismissal closes them, and to send it again if it fails. The store isn't full, since a new window still gets 201.

**What it did.** It gets 500 `unsure`, then 503 at each of five more tries, and 507 after a restart. All 181 windows stay open, Ann's too, and appointing Tom again gets 409 `still_dismissing`. Tom's access does end, and a window closes when its machine reports. The dismissal got 204 once the owners had closed their windows one by one. It also fails with 80 windows at 64M. It worked with 150 at 128M, and on a full store at 256M and 1G.

### Bug 3: after the clock is set back, a stale report counts as fresh
**Input.** Tom has a confirmed `move` window, and has set `feed` to 80, which the mill reports. The mill then falls silent, and the server's clock is set back by 50 seconds, as a time service may do. Twenty seconds later, Ann approves `feed` at 80, and Tom asks for a move.

**Right answer.** Both are refused as `no_fresh_report`, by rules 2 and 10 in NOTES.md. README.md says that the service trusts its own clock, but the report isn't fresh by that either: it's really 20 seconds old, and by the server's clock it's 30 seconds ahead.

**What it did.** The approval gets 204 and the move is `waiting`, just after `GET /windows/:id` has shown no rights and `no_fresh_report`. In another run a move was already waiting, and a report that was observed just before the clock's step arrived 25 seconds late. It was `accepted`, and its answer had the move. Only `start_by` was left to stop that, and it wouldn't on a machine whose clock had been set back too.

### For the owner to decide
I saw each of these happen, and the last review doesn't list them. The worst are first.

1. **A window can last far longer than the owner chose.** A 5-minute window was opened while the server's clock was 2 hours fast, and the clock was then put right. With the clock moved on an hour, a move left. A change to a setting was canceled as `no_fresh_report`, though the reports were fresh.
2. **Dismissing the wrong name looks like success.** `DELETE /technicians/tomm` gets 204 if any member has that name, though they were never a technician, and Tom keeps his access. Anyone may sign up under such a name.
3. **On a full disk no machine is given its list.** Closing and withdrawing still work, but every report and the machine's mark get 507, while `/healthz` says `ok`. After a report of an open door got that 507, the window still showed `move`.
4. **A dismissal that's cut short gives the owner answers that disagree.** Until the machine reports, the window shows every right, and its list gets 409 `window_open`. But a new window gets 409 `not_restored`, for that same list.
5. **On a small, full store nobody can log in.** At 64M a login gets 503, so an owner who has no token can't close a window. It worked at 128M.
