# Boot Profile Migrator

This is an HTTP service that keeps the boot configs of a fleet of machines in Postgres, and upgrades them as the machines' firmware changes.

A machine's **config** is a set of named keys, written for one **version** of the config format. For each new version, an admin writes a **step**, which says what keys are renamed, split, removed or given a default. When a machine boots, it asks for the version that its firmware understands, and the service takes its config through each step on the way. The service refuses to downgrade a config, or to lose a key that no step removes.

A boot leaves the stored config as it was, so a machine can still go back to its older firmware. Once the new firmware is there to stay, an admin **previews** the upgrade and **saves** it. Saving many machines at once is called a **rollout**.

## Trying it

You need Stet, Postgres 14 or later, curl and Python 3. Start the server in this folder. `stet run` gives it a database of its own, and the two settings add its first admin.

```sh
ADMIN_NAME=root ADMIN_PASSWORD='choose a long password' stet run
```

When it says that it's ready, sign in from another terminal. The examples go on from each other, and begin with an empty database. A line that starts with `#` is the reply to the command above it.

```sh
field() { python3 -c "import json, sys; print(json.load(sys.stdin)['$1'])"; }
api() { curl -sw '\n' -H "Authorization: Bearer $TOKEN" "127.0.0.1:8080$@"; }
TOKEN=$(curl -s 127.0.0.1:8080/login --json '{"name": "root", "password": "choose a long password"}' | field token)
```

### Upgrading one machine

Add a machine at version 1, and the step that leads to version 2. A split cuts a value at its separator, and gives one piece to each new key. A default only fills in a key that's missing.

```sh
api /machines --json '{"name": "gate", "version": 1, "keys": {"disk": "sda1", "console": "ttyS0,9600", "quiet": "yes"}}'
api /steps --json '{"version": 2, "step": {
  "renames": {"disk": "root"},
  "splits": {"console": {"separator": ",", "into": ["port", "baud"]}},
  "removals": ["quiet"],
  "defaults": {"timeout": "5"}}}'
```

Give the machine an API key, and fetch its config as the new firmware would.

```sh
KEY=$(api /machines/1/api-keys --json '{"label": "factory", "password": "choose a long password"}' | field key)
boot() { curl -sw '\n' -H "Authorization: Bearer $KEY" "127.0.0.1:8080/boot?version=$1"; }
boot 2
# {"version":2,"keys":{"root":"sda1","port":"ttyS0","baud":"9600","timeout":"5"}}
```

Preview the upgrade, which lists each key that would change. Then save it with the preview's `preview_id`, so that the save is refused if the config or a step has changed since you looked.

```sh
api '/machines/1/upgrade?version=2'
api /machines/1/upgrade --json '{"version": 2, "preview_id": "1-1-2-1"}'
# {"id":1,"name":"gate","revision":2,"version":2,"booted":2,"keys":{"root":"sda1","port":"ttyS0","baud":"9600","timeout":"5"}}
```

The machine's `revision` goes up each time that its config is stored. Its `booted` is the version that it last booted, or null if it never has. The service refuses any edit, undo or save that would keep a machine from booting at that version again.

### Rolling an upgrade out to the fleet

Add the next step, and see which machines can take it.

```sh
api /steps --json '{"version": 3, "step": {"defaults": {"watchdog": "on"}}}'
api '/rollout?version=3'
# {"items":[{"status":"waiting","id":1,"name":"gate","version":2,"booted":2,"preview_id":"1-2-3-1","changes":[{"key":"watchdog","before":null,"after":"on"}]}]}
```

If a machine is `refused`, its `code` and `field` say what to mend in its keys or in the step. Any other is `waiting` until it boots at version 3 or later, and is then `ready`. So ship the firmware, preview again, and save up to 1,000 machines at a time.

```sh
boot 3
api '/rollout?version=3'
api /rollout --json '{"version": 3, "machines": [{"id": 1, "preview_id": "1-2-3-1"}]}'
# {"items":[{"id":1,"name":"gate","revision":3,"version":3,"booted":3}]}
```

A rollout saves all of its machines or none. If it's refused, `field` names the first machine that stopped it.

Be sure of a machine's firmware before you save it, above all if its `booted` is null, since nothing can be checked then. A machine that asks for less than its stored version is refused at boot, until it's deleted and added again.

### Undoing an edit

If you mistype a config, you can put it back as it was just before that edit. Both requests name the `revision` that you last read.

```sh
api /machines/1 -X PUT --json '{"revision": 3, "version": 3, "keys": {"root": "sad1"}}'
api /machines/1/undo --json '{"revision": 4}'
# {"id":1,"name":"gate","revision":5,"version":3,"booted":3,"keys":{"root":"sda1","port":"ttyS0","baud":"9600","timeout":"5","watchdog":"on"}}
```

Only a machine's latest edit can be undone, and only once. It stays undoable through boots and edits to steps, but not once a save has raised the machine's version. An undo that gets `breaks_boot` can be sent again when the steps or the machine's last boot allow it.

## What's proved, and what's only tested

`stet prove --thorough` checks the proofs, and `stet test --thorough --scripts` runs the tests.

### Proved

These hold of upgrading, for every config and every set of steps:
- A config that's already at the target version comes back unchanged, so upgrading a result again changes nothing.
- Upgrading from a to c gives the same config, or the same refusal, as going from a to b and then to c.
- No key is dropped silently. A key keeps its name and value unless a step renames, splits or removes it, and a renamed or split value ends up under the declared names.
- A step fills in each default that's missing, and invents no other key.
- An upgrade to an older version is refused. Any other is refused just if a step is missing, two values would land on one key, a split has the wrong number of pieces, or there would be over 500 keys. The reason that it gives is true.

These hold of the requests, whatever rows the database returns:
- A boot gets the config that was read for it, upgraded to the version that it asked for. That version is only recorded if the upgrade worked, and the database says that no later boot has been recorded. A `HEAD` writes nothing.
- A machine's preview shows just the keys that its upgrade changes, with their true values.
- A save stores that same upgrade, and only if its `preview_id` matches. That id changes with the machine, its revision, the target version, and any edit that raises the revision of a step on the way.
- A rollout saves only the machines in its list, each as its own save would. It only succeeds if every one was saved, or was at that version already.
- An edit, an undo or a deletion only goes through if it names the stored revision. An undo stores the config that was kept from the revision just before.
- Only the machine's last boot or the database can stop a save whose upgrade works and whose `preview_id` matches. The same goes for an undo at the stored revision, if the machine's latest change was an edit that was kept.
- A step is only edited if the database says that it isn't frozen, and each machine that's checked against it can still boot as it last did.

These hold of the whole server, including routes that are added later:
- Every route asks for an admin, except `POST /login`, `GET /boot` and `GET /healthz`.
- A config is only replaced by an edit, an undo or a save, and only if the machine can still boot as it last did. Its version only changes by an upgrade through the steps.
- Only adding or editing a step writes one, and only `DELETE /admins/:id` and `REMOVE_OWNER` remove an account.

The proofs trust Postgres to roll back a request that fails, and its locks to keep what was read true until the commit. They trust Stet's server library to route requests, read and write JSON, and look up sessions and API keys.

### Checked by the database on every write

- A machine's version never falls, and no update takes it above its `booted`. Recording a boot leaves its name, revision and config alone.
- The steps have no gaps, none is deleted, and a frozen one isn't edited.
- Each edit to a config or a step raises its revision, and no revision falls.
- The last owner isn't removed, and no owner has a removed one's name.

### Only tested

These are only tested, mostly by running the whole server on a real Postgres:
- **The SQL.** A proof can't see what a statement does. So it's only tested that each finds the right machines and steps, and stores what it's given and nothing else. That includes which steps are frozen, which boot came last, what an undo puts back, and which machines an edit to a step is checked against.
- **The replies.** The server is compared with a plain model, which shows that good edits, deletions and rollouts go through, and that refusals have the right codes. One machine's status in a rollout's preview is proved, but putting the page together is only tested. So is passing a request through its queue.
- **Races and faults.** Tests send boots, edits, undos, saves and deletions at once, some to two copies of the server, and check who wins and who waits. Others add crashes, lost replies and an older build's data. While the database is down, callers get 503, and lose no session or API key.
- **Access.** Tests show that a machine gets only its own config, and can't tell what's in another's. They also cover who counts as an admin, when sessions and API keys end, that no request removes an owner, and whom `REMOVE_OWNER` removes.
- **Limits and speed.** Tests cover the limits on names, values and work. Scripts take the largest config through the most versions. Among 10,000 machines, they give 10 seconds each to a page of a preview, a rollout of 1,000, an edit to a step, and 20 rollouts at once. slow/long_edits.py, which is run by hand, boots machines behind long edits and large rollouts.

## For operators

### Deploying it

Build it with `stet release`, and set `DATABASE_URL` to a Postgres database, where it makes its own tables. Any number of copies of the server can share one database.

The server listens on `HOST` and `PORT`, which are 127.0.0.1 and 8080 unless you set them, and `HOSTS` lists the names that it answers to. It speaks plain HTTP, so put a TLS proxy in front of it, and set `STET_BEHIND_PROXY=https`. Without that, everyone behind the proxy counts as one client, and a stranger's wrong passwords hold up every admin's login.

### Adding and replacing an owner

`ADMIN_NAME` and `ADMIN_PASSWORD` add an **owner**, which is the only kind of admin who can add and remove the others. Each name is used once, so these settings never reset a password or promote an admin who exists.

No request can remove an owner, so that a stolen account can't remove the others. If one has left, or their password has leaked, restart the server with a new `ADMIN_NAME` and `ADMIN_PASSWORD`, and with the old name in `REMOVE_OWNER`. That name is matched as a login matches it. The server adds the new owner and removes the old one before it serves anything. The old one's sessions end on every copy. The admins that they added and the API keys that they issued go on working, so look through those.

If no owner has that name, the server logs a warning and serves, so the setting can be left in place. An empty setting is the same as none. If it names the only owner, the server says so on standard error, and exits with 2.

### Routes

| Route | Body | What it does |
|-|-|-|
| `GET /boot?version=N` | | For a machine's key: its config at version N. Only N is saved, as its `booted` |
| `HEAD /boot?version=N` | | The status that the `GET` would get. It isn't a boot, and changes nothing |
| `GET`, `POST /machines` | `name`, `version`, `keys` | Lists machines, or adds one |
| `GET`, `PUT /machines/:id` | `revision`, `version`, `keys` | Shows its config, or replaces the keys at the stored version |
| `POST /machines/:id/undo` | `revision` | Takes back its latest edit |
| `DELETE /machines/:id?revision=N` | | Deletes it and its API keys |
| `GET /machines/:id/upgrade?version=N` | | The diff, and its `preview_id` |
| `POST /machines/:id/upgrade` | `version`, `preview_id` | Saves that upgrade |
| `GET /rollout?version=N` | | Each machine below N, as `ready`, `waiting` or `refused`, with its preview |
| `POST /rollout` | `version`, and `machines`, each with `id` and `preview_id` | Saves all of those upgrades, or none |
| `GET`, `POST /machines/:id/api-keys` | `label`, your `password` | Lists its keys, or issues one, which is shown once |
| `DELETE /machines/:id/api-keys/:key_id` | | Revokes a key |
| `GET`, `POST /steps` | `version`, `step` | Lists the steps, or adds the next version's |
| `GET`, `PUT /steps/:version` | `revision`, `step` | Shows or replaces a step |
| `POST /login`, `POST /logout` | `name`, `password` to log in | Begins or ends an admin's session |
| `POST /password` | `password`, `new_password` | Changes your password |
| `GET`, `POST /admins` | `name`, `first_password`, your `password` | Lists admins, or adds one |
| `DELETE /admins/:id` | | Removes an admin |
| `GET /healthz` | | For anyone: whether the server is up. It doesn't ask the database |

To page through machines, steps or a rollout's preview, pass a reply's `next` as `?after=`. A page of the preview is short if its configs are large or have many steps to take, so go on until there's no `next`.

### Refusals

A refusal is a 409 with a `code`. NOTES.md says which comes first if several fit, and gives the limits on names and sizes.

| Code | Why |
|-|-|
| `downgrade` | The stored config is newer than the version asked for, or than the one that an undo would put back |
| `needs_upgrade` | An edit names a higher version than the stored one. Preview and save the upgrade instead |
| `unknown_version` | No step leads there |
| `collision` | Two values would land on the key in `field` |
| `bad_split` | The key in `field` doesn't have one piece for each new key |
| `too_many_keys`, `schema_full` | The config or the steps would outgrow their limit |
| `stale_revision`, `stale_preview` | Something has changed since you looked |
| `nothing_to_undo` | The machine has never been edited, or its latest edit is already undone or was made by an older build |
| `breaks_boot` | The machine in `field` would be refused at the version that it last booted. The message says why |
| `too_large` | A rollout or an edit to a step is too much work for one request |
| `step_frozen` | A machine that was saved through the step still exists, or an older build froze it |
| `not_next_version`, `name_taken` | The new step or machine doesn't fit with those that exist |

### Mending a frozen step

An edit to a step changes what machines get at their next boot. But a step is **frozen**, and can't be edited, while a machine that was saved through it exists. A boot, a preview, or a machine that's added at the step's version or above freezes nothing.

So if a trial shows that a step is wrong, delete the machines that were saved through it. Its `is_frozen` is then false, and it can be edited until the next save through it.

### The limit on one request's work

A rollout or an edit to a step gets `too_large`, and changes nothing, if it takes over 50 million units of work. Expect that much to take several seconds. The time varies with the configs, the steps and the hardware: one edit of about 39 million units took 4.9 seconds.

A rollout counts each machine in its list, and an edit counts each machine whose last boot goes through the step.

| Units | For |
|-|-|
| 200 | Each machine |
| 1 | Each 8 bytes of its stored keys, as JSON |
| 1 | Each 2 bytes of the keys that a rollout saves for it, as JSON |
| 1 | Each step on its way to the rollout's version or its last boot's, whichever is higher |
| 1 | At each of those steps, each key that comes out, each 512 bytes of their names and values, and each removal and default that the step declares |

For example, an edit under 10,000 machines of 50 short keys, each booted 10 versions on, takes about 9 million units. Six of the very largest configs fit in a one-step rollout.

If a rollout is too large, send fewer machines at a time. If an edit is, add a new step instead, or first roll the fleet out to the version before that step, which shortens each machine's way.

### Requests that come at once

Each copy of the server has 16 connections to the database, unless you set `SQL_POOL`. Two are kept for single statements, which leaves 14 for transactions. Requests that may take long get 12 of those, so that two are left for boots as they arrive:

| At a time | Requests |
|-|-|
| 4 | Boots at a new version |
| 4 | Edits, undos and saves of single machines |
| 3 | Rollouts |
| 1 | Additions and edits of steps, which also take turns across all copies |

The rest wait their turn without holding a connection. So four that are waiting for a rollout's machines hold up others of their kind until it ends. A save or a rollout waits however long that takes, and is safe to send again if the client gives up or the reply is lost. An addition or an edit of a step gets 503, and changes nothing, if it isn't done 30 seconds after it was sent.

A boot at a machine's `booted` version waits for no edit or rollout. Any other boot waits for a rollout of its machine, or for the edit to a step that's under way, but not for the edits queued behind that. Before such an edit begins, it gives waiting boots up to two seconds to get through, which is enough for a few thousand small configs. Any that are left wait for that edit too.

### Boots that overlap

Any `GET /boot` that gets 200 is a boot, whoever sent it. If a machine's boots overlap, each gets its config, and the one that was asked for last decides `booted`, on whichever copy of the server.

Each boot takes a number from the database as it arrives, so two may count in either order only if the second arrives before the first has its number. That usually takes a few milliseconds, or a few tenths of a second while that copy is working on a long edit or rollout. It can take seconds if the copy or the database is overloaded, or if `SQL_POOL` is below 16.

### Data from older builds

An older build may have made the database, or may serve beside this one during a deploy or after going back.
- A machine's `booted` is null until it boots on a build that records boots. A build from before boots were numbered doesn't keep overlapping ones in order.
- A step is frozen for good if a machine was saved through it by a build that didn't record which machines went through each step.
- An edit by a build from before undo can't be undone, and nor can the edit before it.
