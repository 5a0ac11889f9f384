# Remote Service Windows

This HTTP service lets a machine builder's technicians into a customer's machine, but only as far as its owner and its present conditions allow. The owner opens a *window* for one technician and a limited time, and each command is judged by that window and by the machine's latest report. When the window closes, the service issues a *restoration list* of the settings to put back, which leaves out the changes that the owner approves. It doesn't replace the machine's own safety circuits.

- **The admin** works for the builder, and says which members are technicians and which are owners. Anyone may sign up as a member.
- **An owner** is a customer. They register their machines, open and close windows on them, and approve the changes that should stay.
- **A technician** works for the builder from afar. They ask for commands that read data, change a setting or move an axis.
- **An operator** stands at the machine, and has to confirm before a technician may move it. They have no account, and are whoever the machine's report names by a badge.
- **A machine** calls the service with its own key. It reports its mode, doors and operator, and is given its commands and its restoration list in the answers.

| To | The window's level is | And the machine |
|-|-|-|
| Read | `read`, `settings` or `move` | has a *fresh* report, which it observed under 10 seconds ago |
| Change a setting | `settings` or `move` | is also in `setup` mode, with an operator attending |
| Move an axis | `move` | also has its doors `closed`, and that operator's confirmation |

Movement rights drop when the mode, doors or operator change, when a report is lost, unreadable or stale, and when the operator withdraws. They come back only with a new confirmation, and each window needs its own.

## Start it and play a visit

    stet build
    ADMIN_NAME=admin ADMIN_PASSWORD='a long password' tmp/main

The first start creates the admin. The service listens on `HOST` (127.0.0.1) and `PORT` (8080), and saves its data in `DATA` (data/). A start on an earlier release's data upgrades it, and going back then takes a backup.

Save this as visit.sh, and run `sh visit.sh` in another terminal. It needs curl 7.82 or later and Python 3. It signs up Ann and Tom, so give the service an empty data folder each time.

```sh
call() { curl -s -X "$2" "127.0.0.1:8080$3" -H "Authorization: Bearer $1" --json "$4"; }
field() {
  python3 -c 'import json, sys
value = json.load(sys.stdin)
for name in sys.argv[1:]: value = value[name]
print(value if isinstance(value, str) else json.dumps(value))' "$@"
}
token() { curl -s "127.0.0.1:8080/$1" --json '{"name":"'$2'","password":"a long password"}' | field token; }
now() { python3 -c 'from datetime import *; print(datetime.now(timezone.utc).isoformat())'; }
report() {  # It takes a sequence number, the state of the doors and the feed rate.
  call $key POST /device/reports '{"sequence":'$1',"observed_at":"'$(now)'",
    "mode":"setup","doors":"'$2'","operator":"olga","settings":{"feed":"'$3'"}}'
}

# The admin makes Ann an owner, and Tom a technician.
admin=$(token login admin) ann=$(token join ann) tom=$(token join tom)
call $admin PUT /owners/ann
call $admin PUT /technicians/tom

# Ann registers her mill, and opens a window on it for Tom.
mill=$(call $ann POST /machines '{"name":"Mill"}')
key=$(echo "$mill" | field key)
window=$(call $ann POST /machines/$(echo "$mill" | field id)/windows \
  '{"technician":"tom","level":"move","minutes":60}' | field id)

# The mill reports, and its operator Olga confirms.
prompt=$(report 1 closed 100 | field prompt)
call $key POST /device/confirmation '{"operator":"olga","prompt":'$prompt'}'
call $tom GET /windows/$window | field rights

# Tom changes the feed rate, and the answer to the mill's next report has the command.
call $tom POST /windows/$window/commands '{"type":"set","setting":"feed","value":"80"}' | field status
report 2 closed 100 | field command action

# A door opens and closes again, and Tom asks for a move.
report 3 open 80 | field window rights
report 4 closed 80 | field window rights
call $tom POST /windows/$window/commands '{"type":"move","axis":"X","micrometers":500}' | field reason

# Ann closes the window, and the mill is told what to put back.
call $ann POST /windows/$window/close | field closed reason
report 5 closed 80 | field restoration settings
```

You should see this:

```text
["read", "settings", "move"]
waiting
{"type": "set", "setting": "feed", "value": "80"}
["read", "settings"]
["read", "settings"]
not_confirmed
closed_by_owner
{"feed": "100"}
```

Tom loses `move` when the door opens, and closing it doesn't bring that back, so his move is refused. Ann didn't approve his change, so the list has the original feed rate.

## Scopes
The owner can limit a window to named settings, values and axis travel, when they open it or later:

    {"settings": {"feed": {"min": "50", "max": "120.5"},
                  "coolant": {"values": ["on", "off"]},
                  "note": {}},
     "axes": {"X": {"min": -500, "max": 2000}}}

A command to change or move anything that the scope doesn't name is refused as `outside_scope`, and a part that's left out names nothing. A scope never limits reading, approvals or the restoration list, and a window without one has no such limits. It may name 100 settings and 20 axes.

- **Values.** A setting has `min` and `max`, or exact `values`, or neither, which allows any value. Bounds are inclusive. They and the value are texts written as a JSON number with no exponent, and are compared exactly. Any other value is refused as `outside_range`.
- **Travel.** An axis's `min` and `max` are micrometers from where it stood when the window opened, so they include 0. A move that was sent may have run fully, partly or not at all, until the machine says that it succeeded, so the window's `travel` says that the axis is somewhere from `low` to `high`. A positive move is `outside_range` if it would take `high` above `max`, and a negative one if it would take `low` below `min`. **Moves made locally, at the machine, aren't counted.**
- **Each window's travel starts afresh,** so two windows in a row can take an axis twice as far. A window never counts the last window's moves, even one that's still running when it opens. The answer to the machine's next report tells it to stop that move, and the axis can end up past the new limits by as far as it ran meanwhile.
- **A scope can be replaced** while the window is open, but not removed. The new one cancels a waiting command that it refuses, and travel still counts every move since the window opened. Movement rights drop at a window's first scope, and at any later one that has other axes or limits.

## Routes
People send their token, and a machine its key, as a bearer token. An error is `{"error": code, "message": …}`. Every list but that of changes comes in pages, which have `items` and a `next` cursor. Pass that cursor as `?from=`, and set the size with `?limit=`, from 1 to 200. In the table, "both" means a window's owner and its technician.

| Who | Route | Body | What it does |
|-|-|-|-|
| Anyone | `POST /join`, `POST /login` | `name`, `password` | It gives a `token`. |
| Anyone | `GET /healthz` | | It says that the service is up. |
| Member | `POST /logout` | | It ends the session. |
| Member | `GET /technicians` | | It lists the builder's technicians. |
| Admin | `PUT /owners/:name` | | It admits a member as an owner, for good. Whoever already owns a machine counts as admitted. |
| Admin | `PUT /technicians/:name` | | It appoints a member as a technician. |
| Admin | `DELETE /technicians/:name` | | It dismisses them, which ends their access at once and then closes their windows. Send it again if it fails. It gets 409 `not_a_technician` if they aren't one and have no window left to close, as after a dismissal that has finished. |
| Owner | `POST /machines` | `name` | It registers a machine, and shows its `key` once. |
| Owner | `GET /machines`, `GET /machines/:id` | | They show the owner's machines. The second has the `conditions`, if they're fresh. |
| Owner | `POST /machines/:id/key` | | It replaces the key. |
| Owner | `POST /machines/:id/windows` | `technician`, `level`, `minutes` (1 to 1440), and optionally `scope` | It opens a window. |
| Owner | `GET /machines/:id/windows` | | It lists the machine's windows, newest first. |
| Technician | `GET /windows` | | It lists their own windows, newest first. |
| Both | `GET /windows/:id` | | It has the `rights` that hold now, and what they're `limited_by`, whatever the scope names. `scope` and `travel` are null if there's no scope. |
| Owner | `PUT /windows/:id/scope` | A scope | It replaces any scope that the open window had, and gives the window. |
| Both | `POST /windows/:id/close` | | It closes the window. |
| Technician | `POST /windows/:id/commands` | `type`, which is `read` with `item`, `set` with `setting` and `value`, or `move` with `axis` and `micrometers` | It asks for a command. |
| Both | `GET /windows/:id/commands`, `GET /commands/:id` | | A command's `status` is `waiting`, `sent`, or `refused` or `canceled` with a `reason`. |
| Both | `GET /windows/:id/changes` | | It lists each changed setting, with its original. |
| Owner | `POST /windows/:id/approvals` | `setting`, `value` | It keeps that change, if a fresh report shows that value. On a closed window it takes the setting off the list, and gets 409 `window_closed` once that's empty or marked. After the last setting, a new window may open. |
| Both | `GET /windows/:id/restoration` | | It gives the restoration list, once the window has closed. |
| Owner | `POST /windows/:id/restored` | | It marks the list as dealt with. It gets 409 `change_under_way` while the machine may still start one of the window's changes. |
| Machine | `POST /device/reports` | `sequence`, `observed_at`, `mode` (`automatic`, `manual`, `setup`), `doors` (`open`, `closed`), and optionally `operator` and `settings` | It reports, and gets the answer that's described below. |
| Machine | `POST /device/confirmation` | `operator`, `prompt` | It passes on the operator's confirmation, and `DELETE` withdraws that. |
| Machine | `PUT /device/commands/:id/outcome` | `succeeded`, and optionally `output` | It says how a command ended. |
| Machine | `POST /device/windows/:id/restored` | | It marks the list, to say that the settings are back. |

A refused command is saved and gets 201 too, so look at its `status`. Send a command under an `Idempotency-Key`, so that a retry can't move an axis twice. A machine's routes and a dismissal ignore that header, and run every time.

## What a machine has to do
A machine has to keep its clock right, and report every second or so and at each change. It sends one report at a time, and adds one to `sequence` even if the last one was refused. `settings` has the present value, as text, of each setting that a technician may change.

It leaves `operator` out when nobody attends. A badge of nothing but blanks and control characters gets 400, but any other counts as an operator, since the service can't know that `0000` means nobody. If the operator withdraws, the machine holds all moves, and repeats the withdrawal until that gets 204.

The answer to a report has its `receipt` and the open `window`, and may have these:
- **A `prompt`** asks for a confirmation. Show the window to the operator, and send their confirmation with the number that was current when they gave it.
- **A `command`** has to start before its `start_by` or not at all. That's when the report turns 10 seconds old or the window's time runs out, whichever is first. Apply a setting before the next report. Stop a move that's under way if `window.rights` loses `move`, or the answers stop.
- **A `restoration`** has the values to put back. Do that when it's safe to, and say so. **Work from the latest list that you were given,** since the owner may approve a change meanwhile, and the next answer then leaves that setting out. If the latest answer has no list, put nothing back. The service can't call back a list, so a setting that's put back just as it's approved has its original value, though it shows as approved.

## When the clock is set
Nothing is allowed on a report that's stale, or over a second ahead, by the server's clock at that moment. A window whose `opened_at` is over a minute ahead of it allows nothing, and closes as `expired`, for good. That closing is saved within about a second, or at its machine's next report. A report that's too far ahead is forgotten just as quickly. For up to a minute after a step back, fresh reports may be refused too.

The service doesn't guess how much time has passed where its clock can't tell:
- **A window** that stays open lasts longer by as much as the clock was set back. After any step, it has at most its whole length and a minute left.
- **A report** that's still fresh after a step back counts for that much longer, which is at most 11 seconds from the step. One that's held up on its way until the clock has caught up with it is taken for fresh.
- **A step** isn't noticed at all if the clock has caught up before the server looks, as when the server is stopped meanwhile.
- **A change that was under way** holds up the owner's mark until the clock reaches its `start_by`, or the machine's next report is accepted.

## When it's full
The data is kept in memory, within `STET_MEMORY`, and nothing is deleted, so one owner can use up the room for everyone's new work. Restart with a higher limit then. Whatever was accepted loads again under the same limit.

| Once | These get 507 | These still work |
|-|-|-|
| Memory is 60% full | New windows, scopes and commands | Everything else |
| It's 75% full, of outputs, machines or accounts, or from an earlier release | Whatever else adds data, such as an outcome or a machine | Reading, closing and expiry, dismissal, reports and the lists in their answers, marks, withdrawals and new keys |
| The disk is full | Reports, so no machine is given its list, and whatever else adds data | Reading, which includes the owner's view of a list. Closing and expiry, dismissal, withdrawals and new keys work while the store's small reserve lasts |

If memory passes 77% anyway, as under a lower limit, logins get 507, and so do the reports of a machine that has been silent. Closings fail from about 84%. With only 64 MB, a login may get 503 well before that. While memory is over 70% full, reports draw on a full disk's reserve too.

## What's proved, checked and tested
[NOTES.md](NOTES.md) has the rules in full, and `stet prove --list-claims` prints the exact claims.

**These are proved** for every input:
- A technician has a right exactly when their window is open, the saved report meets the first table, and no later report has disputed it. An empty badge is never an operator.
- Only the attending operator's answer to the current prompt restores movement rights, and it never releases a move that was waiting.
- A command is only sent while its right holds and its scope allows it, in the answer to its own machine's accepted report, and it never waits again. Time alone doesn't end its right before its `start_by`. None is sent for a dismissed technician.
- No move that a scope allows can carry an axis past the limit that it's heading for. That supposes that a move which succeeded ran fully, that no other ran too far or backward, and that nothing else moved the axis.
- No setting is changed without its original on record, and a restoration list has exactly the originals of the unapproved changes. It only loses what the owner approves, and never changes once it's marked. No window opens while it's outstanding.
- An approval needs a fresh report, and a change that's `applied`. The owner's mark is refused while one of the window's changes is under way.
- Only the admin admits owners and appoints technicians, and only an owner registers a machine. Only that owner opens a window on it or gives that a scope, and only the window's technician adds commands. A closed window stays closed.
- What today's GET routes say of machines, windows and commands shows no record that the viewer may not see, beyond what NOTES.md lets a technician learn of a machine. That doesn't cover timing or a list's cursor.

The proofs cover calls that don't panic, and take the store library's word for its tables. The rules about what may be saved, which are in src/rules/, are proved of every route and timer, apart from those in the next list. The other proofs stop short of the routes, so they don't show that a route passes the real caller, time and body, or sends what it gets back. Data from an earlier release is only partly covered, and after an upgrade an approval or the owner's mark may be refused until the machine's next accepted report.

**These are only checked at run time,** before each change is saved:
- No report is saved, no command waits or leaves, and nothing is confirmed or approved on a report that's ahead of the server's clock.
- No other route lets an owner mark a list while a change is under way.
- A machine has one open window, and a window has one waiting command.

**These are only tested:**
- Each route checks its caller, reads its request and writes its answer as described, within the limits on sizes. No other reply or write reaches another customer's or technician's records. The machine's answer has its outstanding list.
- A command reaches the machine at most once, and the data survives, despite repeats, races, crashes and disk faults. A used idempotency key can't skip a withdrawal or a dismissal, or get a machine or a dismissed technician an old answer.
- A report that's unreadable, too large or can't be saved drops movement, at the next report if not at once.
- Decimals are read and compared correctly. A change's value is the last one sent, and it becomes `applied` when an accepted report shows that.
- A dismissal is saved and closes all of the technician's windows, the timers run, and each route goes by the clock after it's been set.
- Closings, dismissals, reports, lists and restarts work when memory is full. On a full disk, only a report's 507 is tested.
- Data from earlier releases opens.

The service takes the machine's word for what it reports, and trusts its own clock within the limits above. **The owner is shown the machine's key, and whoever has that can report and confirm from afar.** Nothing here checks that a machine counts refused reports, repeats a withdrawal, heeds `start_by` or works from its latest list.
