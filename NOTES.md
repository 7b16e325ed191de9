# Notes

## Open questions
None.

## Rules that must always hold
1. Upgrading a config that's already at the target version returns it unchanged, so upgrading twice is the same as upgrading once.
2. Upgrading from a to c gives the same as upgrading from a to b and then from b to c.
3. No key is dropped silently. It's in the output, or a declared step renamed or removed it, or the upgrade is refused.
4. A config is never downgraded, even after a firmware rollback. Its stored version only changes by a saved upgrade, through every step on the way.
5. An upgrade that I save is the one that I previewed, and no save, deletion or undo of mine wipes out an edit that I haven't seen.
6. A machine gets only its own config, and changes only its own `booted`. Only an admin changes anything else.
7. No request removes an owner, and the last owner is never removed, even by two servers that start at once.
8. `booted` is the version of the last boot that a machine asked for and got a config from.
9. A machine that still exists and has its key can always boot again at the version that it last booted, even if that boot and my change came at once.
10. A rollout saves every machine that I listed, or none.
11. An undo takes back that machine's latest edit and no other, once at most.
12. An undo or a deletion that's refused changes nothing.
13. A step is never edited while a machine that was saved through it exists, even if the edit, a save and a deletion come at once.
14. Saves never fail just because they were sent at once.

## Other rules

### Steps
- Version 1 has no step, steps are added in order, and none is ever deleted.
- A step's renames, splits and removals all name keys of the old version and happen at once, so two keys can swap names. One key can be in only one of the three. A declaration about a key that the config lacks does nothing.
- Defaults come last, so a key that's both removed and given a default is reset.
- Two values that would land on one key are refused even if they're equal.

### Machines
- A new machine may be added at any version that exists.
- A save or a rollout leaves alone a machine that's already at its version, whatever the `preview_id`, and replies with that machine as it's stored.
- A `preview_id` only stops a stale save, and needn't be secret.
- An undo raises the revision, so it makes a preview stale. A boot does neither.
- A boot that's still waiting doesn't hold up a save. If the save gets in first, the boot is answered by what was saved.
- `breaks_boot` doesn't protect a machine whose `booted` is null, even if its keys can't take the steps. Nor is an edit to a step checked against keys that only an undo would bring back.

### The order of refusals
A request gets 400 if it's malformed, then 404 if its path names no machine or step, and then the first of these that fits:

| Request | Refusals, in order |
|-|-|
| An edit to a config | `stale_revision`, `downgrade` or `needs_upgrade`, `breaks_boot` |
| An undo | `stale_revision`, `nothing_to_undo`, `downgrade`, `breaks_boot` |
| A deletion | `stale_revision` |
| A save | Whatever refuses the upgrade itself, such as `unknown_version`, then `stale_preview`, `breaks_boot` |
| A rollout | For each machine in the list's order, what its own save would get, and then `too_large` if the work so far is over the limit |
| An edit to a step | `step_frozen`, `stale_revision`, `schema_full`. Then for each machine from the lowest id, `breaks_boot`, and `too_large` if the work so far is over the limit |

### Limits
- Versions run from 1 to 1,000, and any other in a query or a body gets 400. But an edit to a config gets `needs_upgrade` for any version above the stored one.
- A key's or a machine's name is 1 to 128 ASCII letters, digits, dots, dashes or underscores, and case matters.
- A value, a default or a separator is text of up to 4,096 bytes, with no NUL. Any other gets a 400 with its `field`, and so does a NUL in an API key's label.
- A config has at most 500 keys, at every version that it passes through.
- A step's request is at most 64 KiB, and all the steps together at most 4 MiB.

### Accounts and API keys
- An owner chooses a new admin's first password, and so can sign in as them until they change it.
- The API keys that a removed admin issued go on working, since the fleet has to boot.
- A removed owner's name can never be an owner's again, in any spelling that a login matches. An ordinary admin may have it.
- A session ends after 12 idle hours, or 30 days. An API key works until it's revoked or its machine is deleted.
- A request for an API key that's sent twice issues two, unless both have one `idempotency-key` header. Then the second gets 409, and the key isn't shown again.
