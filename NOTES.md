# Notes

## Open questions
None.

## Rules that must always hold
1. Upgrading a config that's already at the target version returns it unchanged, so upgrading twice is the same as upgrading once.
2. Upgrading from a to c gives the same as upgrading from a to b and then from b to c.
3. No key is dropped silently. It's in the output, or a declared step renamed or removed it, or the upgrade is refused.
4. A config is never downgraded, and a stored version never falls, even after a firmware rollback.
5. An upgrade that I save is the one that I previewed, and no save, deletion or undo of mine wipes out an edit that I haven't seen.
6. A machine gets only its own config, and changes only its own `booted`. Only an admin changes anything else.
7. A machine's stored version only changes by a saved upgrade, through every step on the way.
8. No request removes an owner, and the last owner is never removed, even by two servers that start at once.
9. A machine that still exists and has its key can always boot again at the version that it last booted, even if that boot and my change came at once.
10. A rollout saves every machine that I listed, just as I previewed it, or none.
11. An undo takes back that machine's latest edit and no other, once at most.
12. An undo that's refused changes nothing.
13. A step is never edited while a machine that was saved through it exists, even if the edit, a save and a deletion come at once.
14. Saves never fail just because they were sent at once.
15. `booted` is the version of the last boot that a machine asked for and got a config from.

## Other rules
- Versions run from 1 to 1,000. Version 1 has no step, steps are added in order, and none is ever deleted.
- A split is a rename into several keys: the step names a separator, and each new key gets one piece of the value.
- A key that no step mentions is carried along unchanged.
- A step's renames, splits and removals all name keys of the old version and happen at once, so two keys can swap names. One key can be in only one of the three. A declaration about a key that the config lacks does nothing.
- Defaults come last, and only fill in missing keys. So a key that's both removed and given a default is reset.
- Two values that would land on one key are refused, even if they're equal.
- A step is frozen just while a machine that was saved through it exists. A fetch, a preview or a machine that's added at its version or above freezes nothing. Otherwise the step can be edited, which changes what machines get at their next boot, so long as none would be refused at its `booted` version.
- A save to the version that's already stored gets 200 and the stored config, whatever its `preview_id`.
- A `preview_id` only stops a stale save, and needn't be secret.
- A machine whose firmware is rolled back below its stored version is refused at boot, until it's deleted and added again. `breaks_boot` can't foresee that, so save an upgrade only once the firmware is there to stay.
- Any `GET /boot` that gets 200 is a boot, whoever sent it.
- Boots that arrive too close together to tell apart may count in either order, within the limit in README.md. A boot that's overruled by a later one still gets its config.
- A boot that's still waiting doesn't hold up a save. If the save gets in first, the boot is answered by what was saved.
- A boot raises no revision and makes no preview stale. One that's refused leaves `booted` as it was. A machine whose `booted` is null holds up no edit, undo or save, even if its keys can't take the steps.
- `breaks_boot` comes after every other refusal of an edit, an undo or a machine's save, and names the lowest id that would break. In a rollout, the first machine in the list that has any refusal decides the reply.
- Work is counted as it's done, so a machine that's refused before the limit is reached gives its own refusal, and not `too_large`. An edit to a step counts only the machines whose last boot goes through that step, and gets `too_large` after `schema_full`.
- A rollout leaves alone a machine that's already at its version, whatever the `preview_id`, and freezes only the steps that the others go through.
- A rollout to a version that no step leads to is refused as its first machine's own save would be. On both rollout routes, a version outside 1 to 1,000 gets 400, as it does in a machine's own preview.
- An edit replaces all of a config's keys, and has to name the stored version. Any higher one gets `needs_upgrade`, even past 1,000, and a lower one gets `downgrade`. `stale_revision` comes before both. A new machine may be added at any version that exists.
- An undo that gets `breaks_boot` can be sent again once the steps or the machine's last boot allow it. An edit to a step isn't checked against keys that only an undo would bring back.
- An undo raises the revision, so it makes a preview stale. A boot, an edit to a step and a save to the stored version all leave an edit undoable.
- An edit that an older build makes, during a deploy or after going back, can't be undone, and nor can the one before it.
- A deletion gets 400 for a missing or malformed revision, then 404 for an unknown machine, and then `stale_revision` for any revision but the stored one. One that's refused leaves the config and the machine's keys working.
- A key's or a machine's name is 1 to 128 ASCII letters, digits, dots, dashes or underscores, and case matters. A value, a default or a separator is text of up to 4,096 bytes, with no NUL.
- A value, a default or a separator that's too long or has a NUL gets a 400 with its `field`. So does a NUL in an API key's label.
- A config has at most 500 keys, at every version that it passes through. A step's request is at most 64 KiB, and all the steps together at most 4 MiB.
- Only an owner, who is an admin added by `ADMIN_NAME`, adds and removes admins. An owner chooses a new admin's first password, and so can sign in as them until they change it.
- The machine keys that a removed admin or owner issued go on working, since the fleet has to boot.
- A removed owner's name can never be an owner's again, in any spelling that a login matches. An ordinary admin may have it.
- A session ends after 12 idle hours, or 30 days. A machine's key works until it's revoked or the machine is deleted.
- A request for a machine's key that's sent twice issues two, unless both have one `idempotency-key` header. Then the second gets 409, and the key isn't shown again.
