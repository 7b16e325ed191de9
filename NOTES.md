# Notes

## Open questions
- **How is a key split?** The spec says that keys get split, but that a step has only renames, defaults and removals. Here a split is a rename into several keys: the step names a separator, and each new key gets one piece of the value.
- **Does a version list the keys that it allows?** The spec gives no such list, so a key that no step mentions is carried along unchanged.
- **May a step be edited?** Only until a saved upgrade has gone through it. After that, an edit would make two machines that began alike end up different.
- **What if a machine's firmware is rolled back after its upgrade was saved?** It's refused at boot, and even an admin can't lower the stored version. They have to delete the machine and add it again. A fetch saves nothing, so save an upgrade only once the firmware is there to stay.

## Rules that must always hold
1. Upgrading a config that's already at the target version returns it unchanged, so upgrading twice is the same as upgrading once.
2. Upgrading from a to c gives the same as upgrading from a to b and then from b to c.
3. No key is dropped silently. It's in the output, or a declared step renamed or removed it, or the upgrade is refused.
4. A config is never downgraded.
5. An upgrade that I save is the one that I previewed, and my save never wipes out an edit that I haven't seen.
6. A machine gets only its own config, and only an admin changes anything.
