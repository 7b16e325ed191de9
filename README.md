# Boot Profile Migrator

An HTTP service that keeps a fleet's boot configs in Postgres. Each config is a set of named keys, tagged with its schema version. Admins write one upgrade step for each version. A machine asks for the version that its firmware understands, and gets its config upgraded step by step.

## Running it

Build it with `stet build`, which writes tmp/main, or with `stet release` to deploy it. It needs Postgres 14 or later, and makes its own tables.

    export DATABASE_URL=postgres://localhost/fleet
    ADMIN_NAME=root ADMIN_PASSWORD='choose a long password' tmp/main

`ADMIN_NAME` and `ADMIN_PASSWORD` add an owner, who can add the other admins. Each name is used once, so they never reset a password or promote an admin who exists. The server listens on `HOST` and `PORT` (127.0.0.1:8080), and `HOSTS` lists the names that it answers to. It speaks plain HTTP, so put a TLS proxy in front of it, and set `STET_BEHIND_PROXY=https`. Without that, everyone behind the proxy counts as one client, and a stranger's wrong passwords hold up every admin's login.

    field() { python3 -c "import json, sys; print(json.load(sys.stdin)['$1'])"; }
    api() { curl -s -H "Authorization: Bearer $TOKEN" "127.0.0.1:8080$@"; }
    TOKEN=$(curl -s 127.0.0.1:8080/login --json '{"name": "root", "password": "choose a long password"}' | field token)

    # Add a machine at version 1, and the step that leads to version 2.
    api /machines --json '{"name": "gate", "version": 1, "keys": {"disk": "sda1", "console": "ttyS0,9600", "quiet": "yes"}}'
    api /steps --json '{"version": 2, "step": {
      "renames": {"disk": "root"},
      "splits": {"console": {"separator": ",", "into": ["port", "baud"]}},
      "removals": ["quiet"],
      "defaults": {"timeout": "5"}}}'

    # Give the machine a key, and boot as it would.
    KEY=$(api /machines/1/api-keys --json '{"label": "factory", "password": "choose a long password"}' | field key)
    curl -s -H "Authorization: Bearer $KEY" '127.0.0.1:8080/boot?version=2'
    # {"version":2,"keys":{"root":"sda1","port":"ttyS0","baud":"9600","timeout":"5"}}

    # Preview the upgrade, and save it.
    api '/machines/1/upgrade?version=2'
    api /machines/1/upgrade --json '{"version": 2, "preview_id": "1-1-2-1"}'

### Rolling an upgrade out to the fleet

Each machine has `booted`, the version of the last boot that it asked for and got a config from, or null. An edit to a config or a step, an undo or a saved upgrade gets `breaks_boot` if some machine could no longer boot at that version. Going on from above:

    # 1. Add the new step. It can still be edited.
    api /steps --json '{"version": 3, "step": {"defaults": {"watchdog": "on"}}}'

    # 2. See who can take it. If the reply has `next`, pass that as `after` for the next page.
    api '/rollout?version=3'
    # {"items":[{"status":"waiting","id":1,"name":"gate","version":2,"booted":2,"preview_id":"1-2-3-1",
    #   "changes":[{"key":"watchdog","before":null,"after":"on"}]}]}

    # 3. For each machine that's `refused`, mend its keys or the step, as `code` and `field` say.

    # 4. Ship the firmware. A machine goes from `waiting` to `ready` once it has booted at 3 or later.
    curl -s -H "Authorization: Bearer $KEY" '127.0.0.1:8080/boot?version=3'

    # 5. Once the firmware is there to stay, preview again, and save up to 1,000 machines at a time.
    api '/rollout?version=3'
    api /rollout --json '{"version": 3, "machines": [{"id": 1, "preview_id": "1-2-3-1"}]}'
    # {"items":[{"id":1,"name":"gate","revision":3,"version":3,"booted":3}]}

A rollout saves all of its machines or none, and can be sent again if its reply is lost. If it's refused, `field` names the first machine that stopped it. A `waiting` machine that has booted a lower version gets `breaks_boot`. One whose `booted` is null is saved, so be sure of its firmware. That's so of every machine that hasn't booted since this feature was deployed. A machine whose firmware is rolled back below its stored version is refused at boot, until it's deleted and added again.

### Boots that overlap

Of a machine's boots that get a config, the one that was asked for last decides `booted`, on whichever copy of the server. Each takes a number from the database as it arrives, before it waits for any edit or rollout. So two boots may count in either order only if the second arrives before the first has its number. That takes a few milliseconds, or a few tenths of a second while that copy is working on a long edit or rollout. It can take seconds if the copy or the database is overloaded, as by the very largest configs, or if `SQL_POOL` is below its usual 16. An older build's boots take no number. Any `GET /boot` that gets 200 is a boot, whoever sent it, and one that's overruled by a later one still gets its config.

### Mending a frozen step

A step is frozen while a machine that was saved through it exists. So if a trial shows that a step is wrong, delete the machines that were saved through it. Its `is_frozen` is then false, and it can be edited until the next save through it, which changes what machines get at their next boot. A boot, a preview or a machine that's added at the step's version or above freezes nothing.

A step that was already frozen when this feature was deployed stays frozen for good, since nothing recorded which machines went through it. So does one that an older build saves a machine through, during a deploy or after going back.

### The limit on one request's work

A rollout or an edit to a step gets `too_large`, and changes nothing, if it takes over 50 million units of work. That's about three seconds. A rollout counts each machine in its list, and an edit counts each whose last boot goes through the step.

| Units | For |
|-|-|
| 200 | Each machine |
| 1 | Each 8 bytes of its stored keys, as JSON |
| 1 | Each 2 bytes of the keys that a rollout saves for it, as JSON |
| 1 | Each step on its way to the rollout's version or its last boot's, whichever is higher |
| 1 | At each of those steps, each key that comes out, each 512 bytes of their names and values, and each removal and default that the step declares |

So an edit under 10,000 machines of 50 short keys, each booted 10 versions on, takes about 9 million. Six of the very largest configs fit in a one-step rollout. If a rollout is too large, send fewer machines at a time. If an edit is, save rollouts to the version before that step, which shortens each machine's way, or add a new step instead.

### Requests that come at once

A boot at a machine's `booted` version waits for no edit or rollout. Any other waits for the edit to a step that's under way, or for a rollout of that machine, but not for the edits queued behind it. Before an edit begins, it gives the boots that are waiting up to two seconds to get through, which is enough for a few thousand small configs. Any that are left wait for that edit too.

Steps are written one at a time, across all copies of the server. An addition or an edit that isn't done 30 seconds after it was sent gets 503, and changes nothing.

Each copy works on three rollouts at a time, four saves, edits or undos of single machines, and four boots at a new version. The rest wait their turn without holding a connection to the database, so four that are waiting for a rollout's machines hold up others of their kind until it ends. A save or a rollout waits however long that takes, so a proxy or a client may give up first. It's safe to send it again.

### Undoing an edit

Any admin can put a machine's config back as it was just before its latest edit, which is the latest `PUT /machines/:id` that got 200. Going on from the rollout:

    api /machines/1 -X PUT --json '{"revision": 3, "version": 3, "keys": {"root": "sad1"}}'
    api /machines/1/undo --json '{"revision": 4}'
    # {"id":1,"name":"gate","revision":5,"version":3,"booted":3,
    #   "keys":{"root":"sda1","port":"ttyS0","baud":"9600","timeout":"5","watchdog":"on"}}

Only the latest edit is kept, and an undo can't be undone. A boot, an edit to a step and a save to the stored version all leave an edit undoable. An edit that an older build makes can't be undone, and nor can the one before it. An undo that's refused changes nothing, and gets the first of these that fits:

| Reply | Why |
|-|-|
| 400 | `revision` is missing or malformed |
| 404 | No machine has that id |
| 409 `stale_revision` | `revision` isn't the stored one |
| 409 `nothing_to_undo` | The machine is new, its latest edit is already undone, or that was made before this feature was deployed |
| 409 `downgrade` | An upgrade has been saved since the edit, so the config as it was has an older version. Mend it with another edit |
| 409 `breaks_boot` | With its old keys, the machine would be refused at the version that it last booted. Send it again once the steps or its last boot allow it |

### Replacing an owner

No request can remove an owner, so that a stolen account can't remove the others. If one has left, or their password has leaked, restart the server with a new owner and `REMOVE_OWNER`:

    ADMIN_NAME=root2 ADMIN_PASSWORD='another long password' REMOVE_OWNER=root tmp/main

That adds `root2` and then removes `root`, before anything is served. The name is matched as a login matches it. Their sessions end on every copy of the server, and `ADMIN_NAME` never adds them again. The admins that they added and the machine keys that they issued go on working, so look through those.
- If no owner has that name, even if an ordinary admin does, the server logs a warning and serves. So the setting can be left in place.
- If they're the only owner, the server says so on standard error, and exits with 2.
- An empty setting is the same as none.

## Routes

| Route | Body | What it does |
|-|-|-|
| `GET /boot?version=N` | | For a machine's key: its config at version N. Only N is saved, as its `booted` |
| `HEAD /boot?version=N` | | The status that the `GET` would get. It isn't a boot, and changes nothing |
| `GET`, `POST /machines` | `name`, `version`, `keys` | Lists machines, or adds one |
| `GET`, `PUT /machines/:id` | `revision`, `version`, `keys` | Shows its config, or replaces the keys at the stored version |
| `POST /machines/:id/undo` | `revision` | Takes back its latest edit |
| `DELETE /machines/:id?revision=N` | | Deletes it and its API keys |
| `GET /machines/:id/upgrade?version=N` | | The diff, and its `preview_id` |
| `POST /machines/:id/upgrade` | `version`, `preview_id` | Saves that upgrade |
| `GET /rollout?version=N` | | Each machine below N, as `ready`, `waiting` or `refused`, with its preview |
| `POST /rollout` | `version`, and `machines`, each with `id` and `preview_id` | Saves all of those upgrades, or none |
| `GET`, `POST /machines/:id/api-keys` | `label`, your `password` | Lists its keys, or issues one, which is shown once |
| `DELETE /machines/:id/api-keys/:key_id` | | Revokes a key |
| `GET`, `POST /steps` | `version`, `step` | Lists the steps, or adds the next version's |
| `GET`, `PUT /steps/:version` | `revision`, `step` | Shows or replaces a step |
| `POST /login`, `POST /logout` | `name`, `password` to log in | Begins or ends an admin's session |
| `POST /password` | `password`, `new_password` | Changes your password |
| `GET`, `POST /admins` | `name`, `first_password`, your `password` | Lists admins, or adds one |
| `DELETE /admins/:id` | | Removes an admin |
| `GET /healthz` | | For anyone: whether the server is up. It doesn't ask the database |

A `revision` is the one that you last read. To page through machines, steps or a rollout's preview, pass a reply's `next` as `?after=`. A page of the preview is short if its configs are large or have many steps to take, so go on until there's no `next`.

A refusal is a 409 with a `code`:

| Code | Why |
|-|-|
| `downgrade` | The stored config is newer than the version asked for, or than the one that an undo would put back |
| `needs_upgrade` | An edit names a higher version than the stored one. Preview and save the upgrade instead |
| `unknown_version` | No step leads there |
| `collision` | Two values would land on the key in `field` |
| `bad_split` | The key in `field` doesn't have one piece for each new key |
| `too_many_keys`, `schema_full` | The config or the steps would outgrow their limit (NOTES.md) |
| `stale_revision`, `stale_preview` | Something has changed since you looked |
| `nothing_to_undo` | The machine has no edit to take back |
| `breaks_boot` | The machine in `field` would be refused at the version that it last booted. The message says why |
| `too_large` | A rollout or an edit to a step is too much work for one request |
| `step_frozen` | A machine that was saved through the step still exists, or the step is frozen for good |
| `not_next_version`, `name_taken` | The new step or machine doesn't fit with those that exist |

## What's proved

These hold for every config and every set of steps, in the functions that upgrade and compare configs:
- A config that's already at the target version comes back unchanged, and upgrading a result again changes nothing.
- Upgrading from a to c gives the same config, or the same refusal, as going from a to b and then to c.
- No key is dropped silently. Unless the upgrade is refused, a key keeps its name and value, or a step on the way renames, splits or removes it. Each step puts a renamed key's value, or all of a split key's pieces, under the declared names.
- A step fills in each default that's missing, and invents no other key.
- An upgrade to an older version is refused.
- Any other upgrade is done, unless it gets to a version where the step is missing, two values would land on one key, a split has the wrong number of pieces, or there would be over 500 keys. Then it's always refused, with that version and a reason that's true.
- A diff has every key that differs, with its true values, and no other key.

These hold in the routes, for whatever rows the database returns:
- A boot gets its machine's config, upgraded by the steps to the version that it asked for. The upgrade is only refused for the reasons above.
- A boot's version is only recorded once that upgrade has worked, and the database has said that no later boot has decided. A `HEAD` writes nothing.
- A machine's preview is the diff from its config to that same upgrade.
- A save stores that upgrade too, and only if the `preview_id` that was sent matches. If it matches and the upgrade can be done, only the machine's last boot or the database can stop the save. A save to the version that's already stored writes no config.
- A `preview_id` changes with the machine, its revision and the target version. It also changes when a step on the way is edited, given that each edit raises the step's revision.
- An edit, an undo or a deletion only goes through if it names the stored revision. A step that the database says is frozen isn't edited.
- An undo stores the config that was kept for that machine, and only if it's from the revision just before. If it is, and no upgrade has been saved since, only the machine's last boot or the database can stop the undo.
- An edit to a step only succeeds if each machine that's checked against the new step can still boot at its `booted` version. That the right machines are checked is only tested.
- A rollout only saves machines that are in its list, each as its own save would, and with its own `preview_id`. It only succeeds if every one of them was saved or was already at that version.
- In a rollout's preview, a machine is `refused` exactly when its upgrade is. Otherwise it has the id and the diff of its own preview, and is `ready` exactly when `booted` is at least the target. This is proved of the function that works out one machine's status. That the route gives it the right machine, steps and version is only tested.

These hold for the whole server, including routes that are added later:
- Every route asks for an admin, except `POST /login`, `GET /boot` and `GET /healthz`. Of the routes that only read, only `GET /boot` may save anything.
- Only the ten functions that main.stet lists write machines, their boots, their last edits or steps. Only adding or editing a step writes one, so a save doesn't.
- A config is only replaced by an edit, an undo or an approved upgrade, in the transaction that locked the steps and read the machine.
- The new config has the same version as the old one, or else is its upgrade by the steps. So no edit skips a step.
- A config is only replaced if the machine can still boot at its `booted` version, if it has one. That check refuses no config that would boot.
- Only `DELETE /admins/:id` and `REMOVE_OWNER` remove an account. Only `REMOVE_OWNER` skips the check that the caller outranks that account, and it runs after `ADMIN_NAME` and before anything is served. That the check keeps a request from removing an owner is only tested.

## Where the proofs stop

A proof can't see what a SQL statement does. So above, a config or a step is the one that a statement returned, and to store it is to pass it to a statement. It's only tested that the statements:
- Find the right machine and steps, and the right machines for a page of a rollout's preview.
- Store what they're given, including a boot's version, and change nothing else.
- Call a step frozen just while a machine that was saved through it exists, or if an older build froze it.
- Number a machine's boots in the order that they arrive, and say whether a later one has decided.
- Keep the config that an edit replaced, and use it up at an undo.

For an edit, a deletion or a rollout, the proofs say when it mustn't go through. That a good one does go through is only tested. So are the `code`, `field` and message that a refusal is sent with, and the count of work behind `too_large`. So is the line by which each edit, undo, save and rollout waits its turn and passes on its request. Adding a machine at a version that exists, adding a step, and revoking a deleted machine's keys are only tested too.

The proofs trust Postgres to roll back a request that fails, and the locks to keep what was read true until the commit. They trust Stet's server library to route requests, read and write JSON, and look up sessions and keys. They say that a route asks for an admin, but who counts as one is only tested.

## What's checked at run time

On every write, the database checks that:
- A machine's version never falls, and versions have no gaps.
- No step is deleted, and a frozen one isn't edited.
- Each edit to a config or a step raises its revision, and no revision falls.
- No update takes a machine above its `booted` version, and one that changes `booted` leaves its name, revision and config alone.
- The last owner isn't removed, and no owner has a removed one's name.

## What's only tested

- That the whole server stores, sends and refuses what a plain model does, with the same codes, while edits, undos and boots come between a preview and its save or rollout.
- That admins who write or delete at once don't overwrite each other, and that a save which is sent twice is made once.
- That a machine can boot again as it last did when its boot and a change come at once, or two changes do.
- That the last boot to be asked for decides `booted`, on two copies of the server, and from behind a crowd of other boots.
- That a boot waits for one edit to a step at most, whatever is queued on either copy.
- That saves of different machines which are sent at once all go through, with no deadlock, even if together they take minutes.
- That no step is edited under a machine that's saved through it, when an edit, a save and a deletion come at once.
- That a rollout is saved whole or not at all, through races, crashes and lost replies, and that its refusal names the first machine.
- That an undo takes back its machine's latest edit and no other, once at most, through races, crashes, lost replies and an older build's edits, and that a refused one changes nothing.
- That editing or deleting one machine or step leaves the others as they were.
- That a machine gets only its own config, and can't tell what's in another's, even from a refusal.
- Signing in, when a session or a key ends, and what only an owner may do.
- Whom `REMOVE_OWNER` removes, including when two servers start at once.
- That callers get 503 while the database is down, and lose no session or key by it.
- That the refusal of a NUL names its field.
- The limits on names, values and steps, and the largest config, through the most versions, on the built server.
- On the built server too, `too_large`, and that a page of the preview, a rollout of 1,000 and an edit to a step each take under 10 seconds among 10,000 machines, while some keep booting.
- On the built server too, that 20 rollouts of 500 which are sent at once take under 10 seconds. slow/long_edits.py, which the gate doesn't run, boots machines behind long edits and 50 large rollouts.
