# Reviews

## 2027-01-07, of 439a0c7
One bug, which takes an admitted owner and very large scopes. I found none in rights, confirmations, travel, originals, late approvals or access.

### Tried, on the built program
- **Late approvals:** after a close, an expiry (also while the server was down), a dismissal, a new key and a `kill -9`. With a change under way, and with a setting that was edited again. 100 races of two approvals, a mark and a report. Upgrades from the two releases before this one, with open, outstanding and marked lists.
- **Input:** about 40 odd reports (encodings, repeated fields, far dates, the largest `sequence`, 90,000 settings), and 23 odd scopes. 4,686 values were judged by decimal bounds of up to 200 bytes, and agreed with exact fractions.
- **Callers:** the routes about one machine, window or command, as its technician, a stranger, the admin, nobody and another machine. Twelve copies of a move at once under one idempotency key, and again after a restart.
- **Sizes and data:** 501 settings with odd text, pages of the largest scopes and outputs, a full store, a second server on the same folder, a linked folder, and a data file cut short (it warns, and keeps what's whole). README.md's walk-through runs as shown.
- **Not tried:** setting the server's clock, a full disk, and a dismissal that's cut short.

### Bug: one customer's scopes can leave the service unable to start
**Input.** Start with `STET_MEMORY=128M`. An admitted owner opens and closes windows on one machine until one gets 507, each with the scope `{"settings":{"feed":{"values":["0","1",…,"8999"]}}}`. That's 62 KB, which NOTES.md allows, and it takes about 230 windows and 2 seconds. Stop the server with SIGTERM, and start it with the same settings.

**Right answer.** It starts, since it took all of that data under the same limit. A full server still takes reports, closes windows and gives out restoration lists, and other customers depend on that. It does start again when it's been filled with shorter lists, such as 9 settings of 1,000 values each.

**What it did.** It exits with 2: "the loaded data leaves no room to serve requests within the 128 MiB memory limit. Raise STET_MEMORY or the machine's limit to at least 176 MiB". No customer is served until it's given more memory. With `STET_MEMORY=1G` the same happens after 2,017 windows and 19 seconds, and it asks for 1,412 MiB. Nothing is lost: with more memory it starts, and another customer's list is intact.

### For the owner to decide
I saw each of these happen. README.md or NOTES.md allows them, but they could hurt someone. The worst are first.

1. **A move can leave after a door has opened.** A report of an open door that's over 1 MiB gets 413, and the window keeps `move`. If the machine uses that `sequence` again once the door has closed, the waiting move leaves with no new confirmation.
2. **The badge `0000` is an operator.** It confirmed, and a move left.
3. **Two windows take an axis twice as far.** With `X` limited to 2000, a move of 2000 left in each, the second while the first had no outcome.
4. **A change can be approved after the machine has said that it's gone.** The machine reported `feed` at 80, and then at 100 with the same `observed_at`, as one with whole-second times would. That got `out_of_order`, and approving 80 got 204 and took `feed` off the list. The same happened with a report of 90 that was `ahead_of_clock`, which leaves 90 on the machine, neither approved nor listed. A report that isn't accepted disputes the last one for its mode, doors or operator, but not for its settings.
5. **A late approval races the machine.** One that puts the list back as soon as it gets it leaves the owner about a second, and then the approval gets `not_applied`. If they cross, the approval gets 204 and the repair is gone. If that was the list's last setting, the change goes on showing as `applied` too, whatever is reported, so nothing tells the owner.
6. **An original can be lost.** If the owner closes a window and marks its list before the next report, the machine is never given the list, and the next window took the leftover 80 for the original. It also took 80 from a delayed report by a clock that was 0.9 seconds fast, though 100 had been put back.
7. **One admitted owner can fill the service for good.** After the bug's 2 seconds, and before any restart, another customer's new windows, commands and narrower scopes all got 507. Windows are never deleted, and admission is never withdrawn.
8. **A delayed report undoes a dispute.** A report of `automatic` that was `ahead_of_clock` took every right away. One of `setup` with a lower `sequence` then arrived, and gave back `read` and `settings`, though not `move`.
9. **A technician learns a little after the window has closed.** While its list is outstanding, `applied` tells them whether the machine still has the value that they set.
