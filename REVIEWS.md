# Reviews

## 2027-01-07, at af0aa37

**No bug found.**

### What I tried
All of it ran on the built server and a real Postgres.
- The README's walkthrough, as it's written.
- Odd input: repeated and escaped key names, half a surrogate pair, bad UTF-8, NULs, nulls, the extremes of ids, revisions and cursors, and owners named by e-mail address or in other spellings. A stranger and a machine's key on admins' routes.
- 17,700 random boots, edits, undos, edits to steps and rollouts, with deletions among them, against a model of my own. They all agreed.
- 50,000 such calls from 20 callers on two servers. No revision was won twice, each undo took back the edit just before it, and no snapshot had a machine that couldn't boot as it last did.
- A rollout of 1,000 whose server was killed, and one whose database connection was cut. Neither saved a machine or froze a step. Ten rollouts, each sent twice at once in opposite orders, saved 10,000 machines once each. An undo and a machine's key both worked after a dump and a restore.
- 24 of the largest configs booting at once through 1,000 versions (4 s), an edit to a step under 150 of them (`too_large` in 3.4 s), and 600 splits with 2 KB separators.

### For the owner to decide
I saw each of these. They follow the rules as you gave them, or are gaps that README.md or NOTES.md names, but each could hurt. Worst first. In all of them a machine begins at version 1 with `{"disk": "sda1", "quiet": "yes"}`, and step 2 renames `disk` to `root` and removes `quiet`.

1. **Any fetch counts as a boot, even one that gets no config.** The machine boots at 1, so saving version 2 gets `breaks_boot`. Then its key is used for `HEAD /boot?version=2`, as a probe might. Now `booted` is 2, the rollout's preview says `ready`, and the save gets 200. Its real firmware gets `downgrade` until the machine is deleted and added again, and `quiet` is gone. A trial `GET` moves `booted` too, even by a key that a removed admin kept. Your ticket counts any `/boot` that got 200, while README.md says one that got a config. Should `HEAD` count, and should there be a way to look without booting?
2. **A machine that has no recorded boot can be stranded by a save.** With `booted` null, saving version 2 gets 200, and a boot at 1 then gets `downgrade`. Every machine is in that state until it first boots on a build that records boots. Should such a save have to be confirmed?
3. **An edit to a step can empty a working machine's config, with no preview.** The machine boots at 2 and gets `{"root": "sda1"}`. Step 2 is edited to remove `disk` instead, which gets 200. The next boot gets 200 and `{}`. `breaks_boot` only looks for a refusal, and the old step isn't kept. Should an edit to a step show whose boots it changes, or be undoable?
4. **An undo can be refused just when it's needed, and nothing shows the old keys.** Edit the machine to `{"disk": "sad1"}`, and save version 2. The undo gets `downgrade`, and no route shows `sda1`, though the database still has it. This is the open question in NOTES.md. Likewise, edit `quiet` out of a machine that has booted 2, and then have step 2 rename `quiet` to `root` as well. The undo gets `breaks_boot`. Should a refused undo, or another route, show what was kept?
5. **Edits to steps hold up boots.** With 10,000 machines of 70 keys, each booted 49 versions on, one edit took 3.5 s. While 99 boots at a new version waited for it, a boot at its usual version waited 2.8 s too. With 14 such edits sent at once, a boot at a new version took 29.5 s, and six of the edits got 503. Every boot got its config, but firmware may give up sooner. Is that wait acceptable?

## 2027-01-07, a second review, at 40341ff

**One bug found.**

### The bug: good rollouts that are sent at once can all fail
**Input.** On a new database, add steps 2 to 12, where step N is `{"defaults": {"nN": "x"}}`. Add 10,000 machines with `{"disk": "sda1"}`, at versions 1, 2, … 11, 1, 2, … in turn. Read the 20 pages of `GET /rollout?version=12&limit=500`. Then send each page, in the order that it came, as a `POST /rollout`, all 20 at once. No machine is in two lists, and nothing else writes.

**Right answer.** Each gets 200 within seconds. Every `preview_id` is current, no machine is refused, and none of the lists is near `too_large`. Your ticket for rollouts (TICKET.md at 4caf1dd) gives a rollout of 1,000 among 10,000 machines 10 seconds, and README.md repeats that figure. Sent one after another, these same 20 take about 3 s in all.

**What it did.** In 3 of 18 runs, all 20 hung for 30 s and got 503 `it can't be done now`, and no machine was saved. The log had 40 to 68 deadlocks (`40P01`). The other runs took under 4 s, so repeat it, on a new database each time.
- Meanwhile a machine that was in no list waited up to 4.9 s to boot at its usual version.
- With 37 stored versions in place of 11, all 20 failed in 3 of 10 runs. Ten rollouts of 1,000 then all got 200, but took 21 to 25 s in 3 of 9 runs. With 3 stored versions, 8 runs were all quick.
- Two rollouts of 1,000 are enough for a deadlock, if one lists its highest versions first. They took 4.3 s in place of 0.5 s.
- Nothing was lost or half saved, and the lists all got 200 when they were sent again one at a time.

### What else I tried
All of it ran on the built server and a real Postgres, with 4 cores. I found no other bug.
- Admins: odd and look-alike names, odd passwords, what an ordinary admin may do, and a removal or a new password as a second server sees it. Twelve startups with missing, weak, repeated and clashing owner settings.
- Machines' keys: one idempotency key used twice, odd labels, revoking by the wrong machine, and boots after 200 bad keys. No password, key or token that I looked for was in the log.
- Three older builds, each serving beside this one on a database that it had made, and then started again.
- 3,000 machines booting at once at a new version (1.4 s, each with its own config), and saving each page of a preview before reading the next.
- 2,000 splits with overlapping separators, line ends, accents and emoji, against Python's.
- 4 MiB of tiny splits under the largest config, an edit to a step under 240,000 machines (1.6 s), and a server paused during such an edit. The other server's boot waited 3 s, and the edit was rolled back.

### For the owner to decide
I saw each of these, and the first review's five still stand. Worst first.

1. **One trial save makes a mistaken step permanent.** Step 2 removes `disk`, where it should have renamed it. A trial machine with no keys is saved at version 2, after a preview that shows no changes, and is then deleted. The step's edit still gets `step_frozen`, and a real machine with `{"disk": "sda1"}` boots at 2 with `{}`. No later step can bring that value back. Should a step thaw once no machine that went through it is left, or should a preview say which steps its save would freeze?
2. **A boot that waited can overwrite a later one.** A machine that last booted 1 asks for 2 during a long edit to a step. It gives up without closing its connection, as at a reset, and boots its old firmware at 1, which gets 200 at once. When the edit ends, the first request is answered and `booted` becomes 2. The rollout's preview says `ready`, the save gets 200, and the next boot at 1 gets `downgrade`. If the connection is closed, `booted` stays 1. Should the boot that was asked for last be the one that counts?
3. **A removed owner can still get in, and it's hard to see what they did.** After `REMOVE_OWNER`, the first password that they chose for an admin still signs in and edits configs, until that admin changes it. README.md says to look through the admins that they added, but `GET /admins` doesn't say who added whom. The audit log has `PUT /machines/:id … on -`, so it doesn't say which machines they edited either. Should a first password have to be changed, and should the log name the machine?
4. **A build from before `booted` still starts, and ignores it.** With 94596cc serving beside this build, a machine booted 2 here and then 1 there, and stayed `ready` for version 2. An edit there got 200, and made another machine's boot a `collision`. A comment in the migrations names this, but README.md doesn't. Should such a build be kept from starting?
5. **The way out of a firmware rollback also ends the machine's key.** NOTES.md says to delete the machine and add it again. Its key then gets 401, so a new one has to be put on an appliance that can't fetch its config. Should there be a way to start a machine's config again and keep its key?
