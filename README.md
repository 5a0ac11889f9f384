# Remote Service Windows

An HTTP service that lets a machine builder's technicians into a customer's machine. The owner opens a window for one technician, the machine reports its mode, doors and operator, and each command is judged by both. When the window closes, the service lists the settings to put back. It doesn't replace the machine's own safety circuits.

| To | The window's level is | And the machine |
|-|-|-|
| Read | `read`, `settings` or `move` | has a report that's under 10 seconds old |
| Change a setting | `settings` or `move` | is also in `setup` mode, with an operator attending |
| Move an axis | `move` | also has its doors `closed`, and that operator's confirmation |

Movement rights drop when the mode, doors or operator change, a report is lost, unreadable or stale, or the operator withdraws. They come back only with a new confirmation, and each window needs its own.

## Running it

    stet build
    ADMIN_NAME=admin ADMIN_PASSWORD='a long password' tmp/main

It listens on `HOST` (127.0.0.1) and `PORT` (8080), and saves its data in `DATA` (data/). The admin is the builder's, and is created at the first start. This plays a whole visit:

```sh
call() { curl -s -w '\n' -X "$2" "127.0.0.1:8080$3" -H "Authorization: Bearer $1" --json "${4:-{\}}"; }
field() { python3 -c "import json, sys; print(json.load(sys.stdin)['$1'])"; }
token() { curl -s "127.0.0.1:8080/$1" --json '{"name":"'$2'","password":"a long password"}' | field token; }
report() {
  call $key POST /device/reports '{"sequence":'$1',"observed_at":"'$(date -u +%FT%T.%3NZ)'",
    "mode":"setup","doors":"'$2'","operator":"olga","settings":{"feed":"'$3'"}}'
}

admin=$(token login admin) ann=$(token join ann) tom=$(token join tom)
call $admin PUT /technicians/tom
mill=$(call $ann POST /machines '{"name":"Mill"}')
key=$(echo "$mill" | field key)
window=$(call $ann POST /machines/$(echo "$mill" | field id)/windows \
  '{"technician":"tom","level":"move","minutes":60}' | field id)

prompt=$(report 1 closed 100 | field prompt)
call $key POST /device/confirmation '{"operator":"olga","prompt":'$prompt'}'
call $tom POST /windows/$window/commands '{"type":"set","setting":"feed","value":"80"}'
report 2 closed 100   # The answer has the command.
report 3 open 80      # A door opens,
report 4 closed 80    # and closes, but this is refused as not_confirmed:
call $tom POST /windows/$window/commands '{"type":"move","axis":"X","micrometers":500}'
call $ann POST /windows/$window/close
call $ann GET /windows/$window/restoration   # "settings":{"feed":"100"}
```

## Routes
People send their token, and a machine its key, as a bearer token. An error is `{"error": code, "message": …}`. Lists but that of changes take `?limit=` and `?from=`, and give `items` and the `next` cursor.

| Who | Route | Body, and what it does |
|-|-|-|
| Anyone | `POST /join`, `POST /login` | `name`, `password`. Gives a `token` |
| Anyone | `GET /healthz` | |
| Member | `POST /logout`, `GET /technicians` | |
| Admin | `PUT`, `DELETE /technicians/:name` | Appoints or dismisses a member. Dismissal closes their windows |
| Member | `POST /machines` | `name`. They become its owner, and see its `key` once |
| Owner | `GET /machines`, `GET /machines/:id` | The second shows `conditions`, if they're fresh |
| Owner | `POST /machines/:id/key` | Replaces the key |
| Owner | `POST /machines/:id/windows` | `technician`, `level`, `minutes` (1 to 1440) |
| Owner | `GET /machines/:id/windows` | Newest first |
| Technician | `GET /windows` | Their own, newest first |
| Both | `GET /windows/:id` | Has the `rights` that hold now, and what they're `limited_by` |
| Both | `POST /windows/:id/close` | |
| Technician | `POST /windows/:id/commands` | `type` is `read` with `item`, `set` with `setting` and `value`, or `move` with `axis` and `micrometers` |
| Both | `GET /windows/:id/commands`, `GET /commands/:id` | `status` is `waiting`, `sent`, or `refused` or `canceled` with a `reason` |
| Both | `GET /windows/:id/changes` | Each changed setting, with its original |
| Owner | `POST /windows/:id/approvals` | `setting`, `value`. Keeps that change |
| Both | `GET /windows/:id/restoration` | The restoration list, once the window has closed |
| Owner | `POST /windows/:id/restored` | Says that the list has been dealt with |
| Machine | `POST /device/reports` | `sequence`, `observed_at`, `mode` (`automatic`, `manual`, `setup`), `doors` (`open`, `closed`), and optionally `operator` and `settings` |
| Machine | `POST /device/confirmation` | `operator`, `prompt`. `DELETE` withdraws it |
| Machine | `PUT /device/commands/:id/outcome` | `succeeded`, and optionally `output` |
| Machine | `POST /device/windows/:id/restored` | Says that the settings are back |

A refused command is saved and gets 201 too, so look at its `status`.

## What a machine has to do
Keep its clock right, and report every second or so and at each change, one report at a time, adding one to `sequence` even if the last one was refused. `settings` has the present value, as text, of each setting that a technician may change. Besides its `receipt` and the open `window`, an answer may have:
- A `prompt`. Show the window to the operator, and send their confirmation with the number that was current when they gave it.
- A `command`. Start it before its `start_by` or not at all, and apply a setting before the next report. Stop a move that's under way if `window.rights` loses `move`, or the answers stop.
- A `restoration`. Put those values back when it's safe to, and say so.

## What's proved and what's tested
Proved, for every input, taking the store library's word for its tables:
- A right holds exactly when the window is open, its level covers it, and the saved report meets the first table. A stale, missing or disputed report gives none.
- No route or timer marks a command as sent unless its right holds at that moment. The command picked for a report's answer was waiting, is marked as sent, and never waits again.
- Nothing but a confirmation restores movement rights. It's accepted only from the operator whom the report names, for the current prompt, and a prompt that was answered before a drop is never current again.
- No setting is sent without an entry for it, whose original is the reported value unless one is already owed. That original stays until the machine's owner approves the change. The restoration list has exactly the originals that are owed, and never changes once the window has closed.
- Only a machine's owner opens a window on it, only the window's technician adds commands, and the terms never change. A closed window stays closed.

Only tested, by scenarios on a simulated server with races, crashes and disk faults, by a plain model, and by a script against the built program:
- That each route checks its caller, so that customers and technicians see only their own records, and that only a machine's key reports and confirms.
- That a new window needs a new confirmation, a waiting move is canceled at a drop, and no window opens while a list is outstanding.
- Reading requests, writing answers, the timers, and that the data survives a crash.

The service takes the machine's word for what it reports, and trusts its own clock.
