# Boot Profile Migrator

An HTTP service that keeps a fleet's boot configs in Postgres. Each config is a set of named keys, tagged with its schema version. Admins write one upgrade step for each version. A machine asks for the version that its firmware understands, and gets its config upgraded step by step.

## Running it

Build it with `stet build`, which writes tmp/main, or with `stet release` to deploy it. It needs Postgres 14 or later, and makes its own tables.

    export DATABASE_URL=postgres://localhost/fleet
    ADMIN_NAME=root ADMIN_PASSWORD='choose a long password' tmp/main

`ADMIN_NAME` and `ADMIN_PASSWORD` add the first admin. It listens on `HOST` and `PORT` (127.0.0.1:8080), and `HOSTS` lists the names that it answers to. It speaks plain HTTP, so put TLS in front of it.

    field() { python3 -c "import json, sys; print(json.load(sys.stdin)['$1'])"; }
    api() { curl -s -H "Authorization: Bearer $TOKEN" "127.0.0.1:8080$@"; }
    TOKEN=$(curl -s 127.0.0.1:8080/login --json '{"name": "root", "password": "choose a long password"}' | field token)

    # Add a machine at version 1, and the step that leads to version 2.
    api /machines --json '{"name": "gate", "version": 1, "keys": {"disk": "sda1", "console": "ttyS0,9600", "quiet": "yes"}}'
    api /steps --json '{"version": 2, "step": {
      "renames": {"disk": "root"},
      "splits": {"console": {"separator": ",", "into": ["port", "baud"]}},
      "removals": ["quiet"],
      "defaults": {"timeout": "5"}}}'

    # Give the machine a key, and boot as it would.
    KEY=$(api /machines/1/api-keys --json '{"label": "factory", "password": "choose a long password"}' | field key)
    curl -s -H "Authorization: Bearer $KEY" '127.0.0.1:8080/boot?version=2'
    # {"version":2,"keys":{"root":"sda1","port":"ttyS0","baud":"9600","timeout":"5"}}

    # Preview the upgrade, and save it.
    api '/machines/1/upgrade?version=2'
    api /machines/1/upgrade --json '{"version": 2, "preview_id": "1-1-2-1"}'

## Routes

| Route | Body | What it does |
|-|-|-|
| `GET /boot?version=N` | | For a machine's key: its config at version N. Nothing is saved |
| `GET`, `POST /machines` | `name`, `version`, `keys` | Lists machines, or adds one |
| `GET`, `PUT`, `DELETE /machines/:id` | `revision`, `version`, `keys` | Shows or replaces its config, or deletes it and its API keys |
| `GET /machines/:id/upgrade?version=N` | | The diff, and its `preview_id` |
| `POST /machines/:id/upgrade` | `version`, `preview_id` | Saves that upgrade |
| `GET`, `POST /machines/:id/api-keys` | `label`, your `password` | Lists its keys, or issues one, which is shown once |
| `DELETE /machines/:id/api-keys/:key_id` | | Revokes a key |
| `GET`, `POST /steps` | `version`, `step` | Lists the steps, or adds the next version's |
| `GET`, `PUT /steps/:version` | `revision`, `step` | Shows or replaces a step |
| `POST /login`, `POST /logout` | `name`, `password` to log in | Begins or ends an admin's session |
| `POST /password` | `password`, `new_password` | Changes your password |
| `GET`, `POST /admins` | `name`, `first_password`, your `password` | Lists admins, or adds one |
| `DELETE /admins/:id` | | Removes an admin |
| `GET /healthz` | | For anyone: whether the server is up |

A `revision` is the one that you last read. To page through machines or steps, pass a reply's `next` as `?after=`.

A refusal is a 409 with a `code`:

| Code | Why |
|-|-|
| `downgrade` | The stored config is newer than the version asked for |
| `unknown_version` | No step leads there |
| `collision` | Two values would land on the key in `field` |
| `bad_split` | The key in `field` doesn't have one piece for each new key |
| `too_many_keys`, `schema_full` | The config or the steps would outgrow their limit (NOTES.md) |
| `stale_revision`, `stale_preview` | Something has changed since you looked |
| `step_frozen` | A saved upgrade has gone through the step |
| `not_next_version`, `name_taken` | The new step or machine doesn't fit with those that exist |

## What's proved

These hold for every config and every set of steps, in the functions that upgrade and compare configs:
- A config that's already at the target version comes back unchanged, and upgrading a result again changes nothing.
- Upgrading from a to c gives the same config, or the same refusal, as going from a to b and then to c.
- No key is dropped silently. Unless the upgrade is refused, a key keeps its name and value, or a step on the way renames, splits or removes it. Each step puts a renamed key's value, or all of a split key's pieces, under the declared names.
- A step supplies all of its defaults' keys, and invents no others. A collision or a bad split that it reports is a real one.
- An upgrade to an older version is refused.
- A diff has every key that differs, with its true values, and no other key.

## What's only tested, or checked at run time

The tests cover all that's around those functions: HTTP, JSON, reading the right steps from the database and saving the result. They also cover:
- That an upgrade is refused only when it has to be, by comparing it with a plain model.
- That a save is the upgrade that was previewed, and that admins who write at once don't overwrite each other.
- That a machine gets only its own config, and that only admins change anything.
- The largest config, through the most versions, on the built server.

On every write, the database checks that a machine's version never falls, that versions have no gaps, and that a frozen step isn't edited.
