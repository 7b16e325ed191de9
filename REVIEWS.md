# Reviews

## 2027-01-07, at af0aa37

**No bug found.**

### What I tried
All of it ran on the built server and a real Postgres.
- The README's walkthrough, as it's written.
- Odd input: repeated and escaped key names, half a surrogate pair, bad UTF-8, NULs, nulls, the extremes of ids, revisions and cursors, and owners named by e-mail address or in other spellings. A stranger and a machine's key on admins' routes.
- 17,700 random boots, edits, undos, edits to steps and rollouts, with deletions among them, against a model of my own. They all agreed.
- 50,000 such calls from 20 callers on two servers. No revision was won twice, each undo took back the edit just before it, and no snapshot had a machine that couldn't boot as it last did.
- A rollout of 1,000 whose server was killed, and one whose database connection was cut. Neither saved a machine or froze a step. Ten rollouts, each sent twice at once in opposite orders, saved 10,000 machines once each. An undo and a machine's key both worked after a dump and a restore.
- 24 of the largest configs booting at once through 1,000 versions (4 s), an edit to a step under 150 of them (`too_large` in 3.4 s), and 600 splits with 2 KB separators.

### For the owner to decide
I saw each of these. They follow the rules as you gave them, or are gaps that README.md or NOTES.md names, but each could hurt. Worst first. In all of them a machine begins at version 1 with `{"disk": "sda1", "quiet": "yes"}`, and step 2 renames `disk` to `root` and removes `quiet`.

1. **Any fetch counts as a boot, even one that gets no config.** The machine boots at 1, so saving version 2 gets `breaks_boot`. Then its key is used for `HEAD /boot?version=2`, as a probe might. Now `booted` is 2, the rollout's preview says `ready`, and the save gets 200. Its real firmware gets `downgrade` until the machine is deleted and added again, and `quiet` is gone. A trial `GET` moves `booted` too, even by a key that a removed admin kept. Your ticket counts any `/boot` that got 200, while README.md says one that got a config. Should `HEAD` count, and should there be a way to look without booting?
2. **A machine that has no recorded boot can be stranded by a save.** With `booted` null, saving version 2 gets 200, and a boot at 1 then gets `downgrade`. Every machine is in that state until it first boots on a build that records boots. Should such a save have to be confirmed?
3. **An edit to a step can empty a working machine's config, with no preview.** The machine boots at 2 and gets `{"root": "sda1"}`. Step 2 is edited to remove `disk` instead, which gets 200. The next boot gets 200 and `{}`. `breaks_boot` only looks for a refusal, and the old step isn't kept. Should an edit to a step show whose boots it changes, or be undoable?
4. **An undo can be refused just when it's needed, and nothing shows the old keys.** Edit the machine to `{"disk": "sad1"}`, and save version 2. The undo gets `downgrade`, and no route shows `sda1`, though the database still has it. This is the open question in NOTES.md. Likewise, edit `quiet` out of a machine that has booted 2, and then have step 2 rename `quiet` to `root` as well. The undo gets `breaks_boot`. Should a refused undo, or another route, show what was kept?
5. **Edits to steps hold up boots.** With 10,000 machines of 70 keys, each booted 49 versions on, one edit took 3.5 s. While 99 boots at a new version waited for it, a boot at its usual version waited 2.8 s too. With 14 such edits sent at once, a boot at a new version took 29.5 s, and six of the edits got 503. Every boot got its config, but firmware may give up sooner. Is that wait acceptable?
