# Remote Service Windows

An HTTP service that lets a machine builder's technicians into a customer's machine. The owner opens a window for one technician, the machine reports its mode, doors and operator, and each command is judged by both. When the window closes, the service lists the settings to put back, except those whose changes the owner approves, before or after the closing. It doesn't replace the machine's own safety circuits.

| To | The window's level is | And the machine |
|-|-|-|
| Read | `read`, `settings` or `move` | has a report that's under 10 seconds old |
| Change a setting | `settings` or `move` | is also in `setup` mode, with an operator attending |
| Move an axis | `move` | also has its doors `closed`, and that operator's confirmation |

Movement rights drop when the mode, doors or operator change, a report is lost, unreadable or stale, or the operator withdraws, and when the window gets its first scope, or other axes or limits. They come back only with a new confirmation, and each window needs its own.

## Scopes
The owner can limit a window to named settings, values and axis travel, when they open it or later:

    {"settings": {"feed": {"min": "50", "max": "120.5"},
                  "coolant": {"values": ["on", "off"]},
                  "note": {}},
     "axes": {"X": {"min": -500, "max": 2000}}}

A command to change or move anything that the scope doesn't name is refused as `outside_scope`, and a part that's left out names nothing. A scope never limits reading, approvals or the restoration list, and a window without one has no such limits. It may name 100 settings and 20 axes.

- **Values.** A setting has `min` and `max`, or exact `values`, or neither, which allows any value. Bounds are inclusive. They and the value are texts written as a JSON number with no exponent, and are compared exactly. Any other value is refused as `outside_range`.
- **Travel.** An axis's `min` and `max` are micrometers from where it stood when the window opened, so they include 0. A move that was sent may have run fully, partly or not at all, until the machine says that it succeeded, so the window's `travel` says that the axis is somewhere from `low` to `high`. A positive move is `outside_range` if it would take `high` above `max`, and a negative one if it would take `low` below `min`. **Moves made locally, at the machine, aren't counted.**
- **Each window's travel starts afresh,** so two windows in a row can take an axis twice as far. A window never counts the last window's moves, even one that's still running when it opens. The answer to the machine's next report tells it to stop that move, and the axis can end up past the new limits by as far as it ran meanwhile.
- **A new scope** cancels a waiting command that it refuses. Travel still counts every move since the window opened.

## Running it

    stet build
    ADMIN_NAME=admin ADMIN_PASSWORD='a long password' tmp/main

It listens on `HOST` (127.0.0.1) and `PORT` (8080), and saves its data in `DATA` (data/). A start on an earlier release's data upgrades it, and going back then takes a backup. The admin is the builder's, and is created at the first start. Anyone may sign up, but can't register a machine until the admin has admitted them as an owner. This plays a whole visit:

```sh
call() { curl -s -w '\n' -X "$2" "127.0.0.1:8080$3" -H "Authorization: Bearer $1" --json "${4:-{\}}"; }
field() { python3 -c "import json, sys; print(json.load(sys.stdin)['$1'])"; }
token() { curl -s "127.0.0.1:8080/$1" --json '{"name":"'$2'","password":"a long password"}' | field token; }
report() {
  call $key POST /device/reports '{"sequence":'$1',"observed_at":"'$(date -u +%FT%T.%3NZ)'",
    "mode":"setup","doors":"'$2'","operator":"olga","settings":{"feed":"'$3'"}}'
}

admin=$(token login admin) ann=$(token join ann) tom=$(token join tom)
call $admin PUT /owners/ann
call $admin PUT /technicians/tom
mill=$(call $ann POST /machines '{"name":"Mill"}')
key=$(echo "$mill" | field key)
window=$(call $ann POST /machines/$(echo "$mill" | field id)/windows \
  '{"technician":"tom","level":"move","minutes":60}' | field id)

prompt=$(report 1 closed 100 | field prompt)
call $key POST /device/confirmation '{"operator":"olga","prompt":'$prompt'}'
call $tom POST /windows/$window/commands '{"type":"set","setting":"feed","value":"80"}'
report 2 closed 100   # The answer has the command.
report 3 open 80      # A door opens,
report 4 closed 80    # and closes, but this is refused as not_confirmed:
call $tom POST /windows/$window/commands '{"type":"move","axis":"X","micrometers":500}'
call $ann POST /windows/$window/close
call $ann GET /windows/$window/restoration   # "settings":{"feed":"100"}
```

## When the clock is set
Nothing is allowed on a report that's stale, or over a second ahead, by the server's clock at that moment. A window whose `opened_at` is over a minute ahead of it allows nothing, and closes as `expired`, for good. That's saved within about a second, or by its machine's next report, and a report that's too far ahead is forgotten as soon. For up to a minute after a step back, fresh reports may be refused too.

The service doesn't guess how much time has passed where its clock can't tell:
- **A window** that stays open lasts longer by as much as the clock was set back. After any step, it has at most its whole length and a minute left.
- **A report** that's still fresh after a step back counts for that much longer, which is at most 11 seconds from the step. One that's held up on its way until the clock has caught up with it is taken for fresh.
- **A step** isn't noticed at all if the clock has caught up before the server looks, as when it's stopped meanwhile.
- **A change that was under way** holds up the owner's mark until the clock reaches its `start_by`, or the machine's next report is accepted.

## When it's full
The data is kept in memory, within `STET_MEMORY`, and nothing is deleted, so one owner can use up the room for everyone's new work. Restart with a higher limit then. Whatever was accepted loads again under the same limit.

| Once | These get 507 | These still work |
|-|-|-|
| Memory is 60% full | New windows, scopes and commands | Everything else |
| It's 75% full, of outputs, machines or accounts, or from an earlier release | Whatever else adds data, such as an outcome or a machine | Reading, closing and expiry, dismissal, reports and the lists in their answers, marks, withdrawals and new keys |
| The disk is full | Reports, so no machine is given its list, and whatever else adds data | Reading, which includes the owner's view of a list. Closing and expiry, dismissal, withdrawals and new keys work while the store's small reserve lasts |

If memory passes 77% anyway, as under a lower limit, logins get 507, and so do the reports of a machine that has been silent. Closings fail from about 84%. With only 64 MB, a login may get 503 well before that. While memory is over 70% full, reports draw on a full disk's reserve too.

## Routes
People send their token, and a machine its key, as a bearer token. An error is `{"error": code, "message": …}`. Lists but that of changes take `?limit=` and `?from=`, and give `items` and the `next` cursor.

| Who | Route | Body, and what it does |
|-|-|-|
| Anyone | `POST /join`, `POST /login` | `name`, `password`. Gives a `token` |
| Anyone | `GET /healthz` | |
| Member | `POST /logout`, `GET /technicians` | |
| Admin | `PUT`, `DELETE /technicians/:name` | Appoints or dismisses a member. Dismissal ends their access at once, and then closes their windows. Send it again if it fails. It gets 409 `not_a_technician` if they aren't one and have no window left to close, as after one that has finished |
| Admin | `PUT /owners/:name` | Admits a member as an owner, for good. Whoever already owns a machine counts as admitted |
| Admitted member | `POST /machines` | `name`. They become its owner, and see its `key` once |
| Owner | `GET /machines`, `GET /machines/:id` | The second shows `conditions`, if they're fresh |
| Owner | `POST /machines/:id/key` | Replaces the key |
| Owner | `POST /machines/:id/windows` | `technician`, `level`, `minutes` (1 to 1440), and optionally `scope` |
| Owner | `GET /machines/:id/windows` | Newest first |
| Technician | `GET /windows` | Their own, newest first |
| Both | `GET /windows/:id` | Has the `rights` that hold now, and what they're `limited_by`, whatever its `scope` names. That and `travel` are null if it has none |
| Owner | `PUT /windows/:id/scope` | The scope, in place of any that the open window had. Gives the window |
| Both | `POST /windows/:id/close` | |
| Technician | `POST /windows/:id/commands` | `type` is `read` with `item`, `set` with `setting` and `value`, or `move` with `axis` and `micrometers` |
| Both | `GET /windows/:id/commands`, `GET /commands/:id` | `status` is `waiting`, `sent`, or `refused` or `canceled` with a `reason` |
| Both | `GET /windows/:id/changes` | Each changed setting, with its original |
| Owner | `POST /windows/:id/approvals` | `setting`, `value`. Keeps that change, if a fresh report shows that value. On a closed window it takes the setting off the list, and gets 409 `window_closed` once that's empty or marked. After the last setting, a new window may open |
| Both | `GET /windows/:id/restoration` | The restoration list, once the window has closed |
| Owner | `POST /windows/:id/restored` | Says that the list has been dealt with. Gets 409 `change_under_way` while the machine may still start one of the window's changes |
| Machine | `POST /device/reports` | `sequence`, `observed_at`, `mode` (`automatic`, `manual`, `setup`), `doors` (`open`, `closed`), and optionally `operator` and `settings` |
| Machine | `POST /device/confirmation` | `operator`, `prompt`. `DELETE` withdraws it |
| Machine | `PUT /device/commands/:id/outcome` | `succeeded`, and optionally `output` |
| Machine | `POST /device/windows/:id/restored` | Says that the settings are back |

A refused command is saved and gets 201 too, so look at its `status`. Send a command under an `Idempotency-Key`, so that a retry can't move an axis twice. A machine's routes and a dismissal ignore that header, and run every time.

## What a machine has to do
Keep its clock right, and report every second or so and at each change, one report at a time, adding one to `sequence` even if the last one was refused. `settings` has the present value, as text, of each setting that a technician may change. Leave `operator` out when nobody attends. A badge of nothing but blanks and control characters gets 400, but any other counts as an operator: the service can't know that `0000` means nobody. If the operator withdraws, hold all moves until that has got its 204. Besides its `receipt` and the open `window`, an answer may have:
- A `prompt`. Show the window to the operator, and send their confirmation with the number that was current when they gave it.
- A `command`. Start it before its `start_by` or not at all, and apply a setting before the next report. Stop a move that's under way if `window.rights` loses `move`, or the answers stop.
- A `restoration`. Put those values back when it's safe to, and say so. **Work from the latest list that you were given,** since the owner may approve a change meanwhile, and the next answer then leaves that setting out. If the latest answer has no list, put nothing back. The service can't call back a list, so a setting that's put back just as it's approved has its original value, though it shows as approved.

## What's proved and what's tested
These are proved for every input, within the limits that follow the list:
- **Rights.** A technician has a right, and the window shows it, exactly when the window is open, its level covers it, and the saved report meets the first table. A report that's stale or missing gives none. Nor does one that's disputed: another has arrived since, which couldn't be read, or wasn't accepted and gave another mode, door state or operator.
- **Badges.** A text of up to 80 bytes is a badge exactly when it has a character that's neither a blank nor a control character. An operator always has a badge.
- **Reports.** One is accepted exactly when it's fresh, and newer than any fresh one that's saved. Accepted or not, it never brings movement back, and leaves no right resting on a mode, door state or operator that it denies. One that isn't accepted also drops movement if its `sequence` is past the saved one's.
- **Sending.** A command is only sent while its right holds, in the answer to an accepted report from its own machine. It was waiting, is the only one sent in that answer, and never waits again. A waiting command does leave if it's in scope, and allowed both before and after that report. For a change to a setting, the report also has to list the setting, and be dated no earlier than the window's opening.
- **Scopes.** No command is sent that its window's scope refuses at that moment, and a new scope leaves none waiting that it refuses. A command is refused for the scope exactly when its window is open, its level covers it, and it breaks the rules under Scopes. Only the machine's owner replaces a scope, only while the window is open, and nothing removes one. Which texts are decimals, and how two compare, is only tested.
- **Travel.** A window's `low` and `high` are always what its sent moves and their saved outcomes add up to. So no move that the scope allows can carry the axis past the limit that it's heading for. That supposes that a move which succeeded ran fully, that no other ran too far or backward, and that nothing else moved the axis.
- **`start_by`** is when the report that a command answers turns 10 seconds old, or when the window's time runs out, whichever is first. Time alone doesn't end the command's right before then.
- **Confirmations.** Nothing but a confirmation restores movement rights. It's accepted exactly when a `move` window is open, the machine meets the first table's other conditions, and the operator whom the report names answers the current `prompt`. It changes no other machine. A prompt that was answered before a drop never counts again.
- **Drops.** A new window needs a confirmation of its own. So does a window that's given its first scope, or other axes or limits, while a scope with the same ones leaves the rights alone. A withdrawal drops movement, and a new key forgets the report. A drop ends any move that was waiting, so a later confirmation can't release it.
- **Originals.** No change to a setting is sent without its original on record. That's the value in the report that the change answers, unless an earlier unapproved change has already recorded one. It stays until the machine's owner approves that setting's change.
- **Restoration lists.** A list has exactly the originals of the unapproved changes. It's outstanding until it's empty or marked as dealt with, and no window opens on that machine meanwhile. It can't be marked before its window has closed. From the closing on, it only changes by losing a setting that the owner approves. Once it's marked, neither it nor its `restored_at` changes.
- **Approvals.** One is given exactly when the window is open or its list is outstanding, the saved report is fresh and undisputed, and the change on record has the named value and is `applied`. It changes nothing about a window but its changes, so it neither reopens one nor marks its list. While the window is open or its list is outstanding, an accepted report leaves no change `applied` unless it shows that value. The settings in a report that isn't accepted don't count. That the value on record is the last one sent is only tested, as is that a change becomes `applied` when an accepted report shows it, and at no other time.
- **Changes under way.** A change to a setting counts as under way from when it's sent until its `start_by`, or until the machine's next accepted report if that's sooner. The owner's mark of a closed window's list is refused exactly while one of that window's changes is under way. That no other route lets them mark it isn't proved, but is checked on every change.
- **Admission.** Nobody registers a machine unless they've been admitted or own one already. Only an admin admits anyone, and nothing withdraws that.
- **Windows.** Only a machine's owner opens a window on it, and only its technician adds commands. Its machine, technician, level and `ends_at` never change. A closed window stays closed. One gives no right from its `ends_at` on, or while its `opened_at` is over a minute ahead, and is closed as its machine's report is handled then.
- **Dismissal** doesn't wait for any window to close. Once it's saved, no command of that technician's is sent, and they can't be appointed again until all their windows have closed. It's begun exactly when the member is a technician or still has a window open. That the route saves it, and goes on to close those windows, is only tested.
- **Privacy.** An owner may see their own machines, with their windows and commands. A technician may see their own windows and commands, and the machine's name. The reply about one machine, window, command, list of changes or restoration list, even a refusal, doesn't depend on any other record, and the lists of machines, windows and commands show no other. There are two exceptions, both for a technician. An open window tells them about the machine's state, and a closed one's `applied` goes on following its reports while the list is outstanding.

The limits of those proofs:
- They cover calls that don't panic, and take the store library's word for its tables.
- The rules about what may be saved, which are in src/rules/, are proved of every route and timer. The other proofs stop at the functions that the routes call. They don't show that a route passes the real caller, time and body, or sends what it gets back.
- Those about privacy cover today's GET routes, and not timing or a list's cursor.
- Data from an earlier release is only partly covered. The proof about travel starts from a store with no scope, in which only sent commands have outcomes. The proof that a confirmation releases no waiting move starts from an empty store. After an upgrade, an approval or the owner's mark may be refused until the machine's next accepted report, as NOTES.md says.

Checked at run time: each change is also tested against the rules in src/rules/ before it's saved, except for the sums of travel, which are only proved. Three of those rules aren't proved: that no report is saved, no command waits or leaves, and nothing is confirmed or approved on a report that's ahead of the server's clock. Unique indexes keep a machine to one open window and a window to one waiting command.

Only tested:
- That each route checks its caller, so that only a machine's own key reports and confirms, and that no other reply or write reaches another customer's or technician's records. Those tests find new routes by themselves.
- That a report which can't be read disputes the last one, and that one which is too large or can't be saved drops movement at the next report.
- That a used idempotency key can't skip a withdrawal or a dismissal, or get a machine or a dismissed technician an old answer.
- That a command reaches the machine at most once despite repeats, races, crashes and disk faults, and that the data survives them.
- That the machine's answer has the outstanding list.
- That each route goes by the server's clock after it's been set, and that what's ahead of it lapses though the machine is silent.
- That closings, dismissals, reports and lists work when memory is full, and that the server starts again then. Scripts fill the built program with scopes of several shapes, and with outputs. What works on a full disk isn't tested, except that a report gets 507.
- That the first release's data opens, and that the owner's mark waits for a change which that release sent. That a window from before scopes opens too, with its moves, that a list from before late approvals takes them, and that a saved scope is read as it was.
- That a bad scope gets 400, and that a window shows its scope and travel.
- Reading requests, writing answers, the timers and the limits on sizes. Scripts fill each quota on the built program, try the largest scopes, approve all of the longest list, and dismiss a technician who has 25,000 windows.

A plain model of two machines, each with two settings, also checks rights, commands, scopes, travel, approvals and restoration lists over generated steps.

The service takes the machine's word for what it reports, and trusts its own clock, within the limits under When the clock is set. It trusts a machine to count refused reports and to repeat a withdrawal. The owner is shown the machine's key, and whoever has that can report and confirm from afar. Nothing here checks that a machine heeds `start_by`, or works from its latest list.
