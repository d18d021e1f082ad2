# Reviews

## 2027-01-09, of e5dcc2c
Four bugs, all of them a wrong `fits` from `judge`. None was found in `check`'s advice, in cleanup or in the form of a brief line.

### Bugs, worst first
Each input is one application, run as `judge FOLDER --needs FILE` on a local disk. Each time the program said `fits`, exited with 0, and with `--brief` said `yes`. The harm was then seen by carrying out the same steps with plain system calls, keeping to the report's `Recovery:` and `Provided:` lines.

**1. `survives_kill` is met by a way that corrupts the document if the killed save was making it shorter.**

    { "name": "A", "needs": ["survives_kill", "saves_after_kill"],
      "steps": ["create a draft", "write the first half", "write the second half", "close it",
        "rename the draft to the undo copy",
        "open the document", "empty it", "write the first half", "write the second half", "close it",
        "remove the undo copy"],
      "recovery": ["open the document", "copy in the first half of the undo copy",
        "copy in the second half of the undo copy", "close it", "remove the undo copy"] }

Save `NEW!` over `old old old old`, kill the writer after step 5, and recover. The document is now `NEW!old old old`, and the undo copy is gone. The right answer is `DOESN'T FIT`, with `survives_kill` unmet, since README.md says that "after a kill and a restart, the document is whole".

**2. Links and permissions count as kept, though the recovery from a kill destroys them.**

    { "name": "A", "needs": ["survives_kill", "keeps_hard_links", "keeps_symbolic_links", "keeps_permissions"],
      "steps": ["create a draft", "copy in the first half of the document",
        "copy in the second half of the document", "close it", "rename the draft to the undo copy",
        "open the document", "empty it", "write the first half", "write the second half", "close it",
        "remove the undo copy"],
      "recovery": ["rename the undo copy over the document"] }

Kill the writer after step 7, recover, and save again. A hard link to the document is left empty for good. If the document was a symbolic link, the link is gone, and the file that it led to is left empty. Permissions of 640 have become 600. The right answer is `DOESN'T FIT`, since the application asked both to come through a kill and to keep these. NOTES.md does say that each need is tried alone, but it only warns of names that don't share an undo copy, and here they share one.

**3. `whole_for_readers` is met by a way whose recovery empties the document in front of readers.**

    { "name": "A", "needs": ["whole_for_readers", "survives_kill"],
      "steps": ["create a draft", "write the first half", "write the second half", "close it",
        "rename the draft over the document",
        "create a draft", "copy in the first half of the document",
        "copy in the second half of the document", "close it", "rename the draft to the undo copy"],
      "recovery": ["open the document", "empty it", "copy in the first half of the undo copy",
        "copy in the second half of the undo copy", "close it", "remove the undo copy"] }

This recovery runs after every save, with no kill, and a reader finds the document empty and then half written. The right answer is `DOESN'T FIT`, with `whole_for_readers` unmet, since README.md says that a reader "always finds a whole version". A way whose recovery only runs after a kill gets the same `fits`: move the last five steps to the front, and end with "remove the undo copy".

**4. `keeps_hard_links` is met by a way that cuts the link in its first save.**

    { "name": "A", "needs": ["keeps_hard_links"],
      "steps": ["open the document", "empty it", "write the first half", "write the second half", "close it",
        "create a draft", "write the first half", "write the second half", "close it",
        "rename the draft over the document"] }

Save `ONE!` and then `TWO!`. The document has `TWO!`, and the link still has `ONE!`. The right answer is `DOESN'T FIT`, since README.md says that the link "shows the new version".

### For the owner to decide
These look deliberate, or are gaps that README.md or NOTES.md names. Each was seen, and could hurt a user.
- **A recovery that's run twice.** Bug 2's steps, with the recovery `["exchange the undo copy with the document"]`, fit `survives_kill`. After a kill at step 7, the first open restores the document, and the second brings the empty one back. The report says to recover "before each open or save", and doesn't mention this gap.
- **A kill during a recovery.** The same steps fit with a recovery that first renames the undo copy to the draft, and then copies that back. A kill after that rename leaves an empty document, and no undo copy.
- **`one_writer` with no lock.** A save that begins with "create the undo copy", and whose recovery removes it, fits `one_writer`. A second writer that recovers first gets in. The report says to recover "only while no save is under way", which this application has no means of knowing, and a brief `yes` leaves that out.
- **A name that begins with `"`** swallows the brief lines after it in a reader that honors quotes. Python's csv module read five lines as two rows. `=1+1` is printed as it is, too.
- **A save during cleanup.** With the removal delayed by strace, text that was added to one of the tester's files after cleanup had looked at it was removed with the file.
- **Two harsh verdicts,** which could have an office change an application for nothing. A flushed save by renaming that sets the draft's permissions between its last write and its flush is told that it "flushes too little or too late". And a save by renaming under a lock file stops meeting `survives_kill` once it's given the recovery `["remove the undo copy"]`, though it makes no undo copy and the document stays whole.

### Tried, with nothing wrong
- Folders reached by a link, with odd or non-UTF-8 names, holding a FIFO or a dangling link, on tmpfs, inside a crashed run's subfolder, and renamed during a run.
- Needs files that were piped, cut short, doubled, or had a BOM or a repeated field. Names that repeat, look like headings, or hold control characters. 5,000 applications took under 3 s.
- Twelve checks at once beside `clean --other-machines`, one processor, and 24 runs suspended for over a minute. All gave the same report, byte for byte.
- SIGTERM, SIGHUP and SIGKILL, few file descriptors, and a full or closed output. Leftovers that someone had edited or added to, or that were a symbolic link, were kept.

Not tried: a network share, FAT, a second user, a coarse clock, and a replacement whose gap is too brief to catch.

## 2027-01-09, a second review, of 180e41a
Five more bugs: one in `check`'s advice, and four wrong `fits` from `judge`. The code hasn't changed since the review above, so its four are still open.

### Bugs, worst first
Bugs 5, 7, 8 and 9 are each one application, run as `judge FOLDER --needs FILE` on a local disk. The program said `fits`, exited with 0, and with `--brief` said `yes`. The harm was then seen by carrying out the steps with plain system calls, keeping to the report's `Recovery:` and `Provided:` lines.

**5. If a lock covers only part of a save, the report's `Recovery:` line has a finished save silently undone.**

    { "name": "A", "needs": ["survives_kill"],
      "steps": ["create a draft", "copy in the first half of the document",
        "copy in the second half of the document", "close it", "rename the draft to the undo copy",
        "take a whole-file lock",
        "open the document", "empty it", "write the first half", "write the second half", "close it",
        "give up the lock", "remove the undo copy"],
      "recovery": ["open the document", "empty it", "copy in the first half of the undo copy",
        "copy in the second half of the undo copy", "close it", "remove the undo copy"] }

The report says to recover "before each open or save, holding the lock, if there's an undo copy". Save `NEW!` over `OLD!`, and after step 12 let another process open the document in just that way. Every step of the save succeeds, the document holds `OLD!`, and the new text is nowhere. That takes no kill and no second save. With the last two steps swapped, it still fits: an open after step 5 then takes the undo copy away, and a kill after step 8 leaves an empty document and no copy. The right answer is `DOESN'T FIT`, or else the condition that a way with no lock gets, "only while no save is under way". README.md says that the needs are met given those lines.

**6. `check` recommends renaming over the document in a report that shows it failing a reader.**

    { "applications": [ { "name": "R", "needs": ["whole_for_readers", "one_writer"] },
                        { "name": "K", "needs": ["survives_kill"] } ] }

The folder was played by a seccomp supervisor, which carried out `renameat` as a removal of the target, a pause, and then the rename. With a 5 ms pause in just the 42nd to 51st renames onto a document, as on a share that's slow now and then, three runs of three printed these lines and exited with 0:

    replacing without disturbing readers  yes
    method                  saves  readers  kill ...
    rename                  ok     FAIL     ok
    flock-rename            ok     ok       ok
    == R: recommended: flock-rename
    == K: recommended: rename

`--brief` says `yes` to both. It also happens by chance: with a 20 µs pause in every rename, on two processors, 2 runs of 15 had such a `FAIL` beside that `yes`. In one, three methods failed, and R was given `flock-link-backup`, which replaces the document by the same step. The right answer is `NO` for that feature, no method for R, and for K one that doesn't rename over the document, as when the probe catches the gap. SPEC.md says that a method is recommended "only if every feature it relies on was observed to work", and this one was observed to fail. README.md only excuses a gap that the reader doesn't catch.

**7. `survives_kill` and `saves_after_kill` are met by a way that can only recover in a document's first save.**

    { "name": "A", "needs": ["survives_kill", "saves_after_kill", "keeps_previous"],
      "steps": ["create a draft", "copy in the first half of the document",
        "copy in the second half of the document", "close it", "rename the draft to the undo copy",
        "open the document", "empty it", "write the first half", "write the second half", "close it",
        "rename the undo copy over the backup"],
      "recovery": ["hard-link the undo copy as the backup",
        "open the document", "empty it", "copy in the first half of the undo copy",
        "copy in the second half of the undo copy", "close it", "remove the undo copy"] }

Save once, and kill the next save after step 7. The recovery fails at its first step with EEXIST, each time it's run, and the document stays empty. The right answer is `DOESN'T FIT`, with both needs unmet, since nearly every real document has been saved before. README.md has said since the last review that only a first save is killed, but the report doesn't. Unlike bug 1, this doesn't depend on the versions' lengths.

**8. `saving` is met by a way that can save only twice.**

    { "name": "A", "needs": ["one_writer", "keeps_hard_links"],
      "steps": ["hard-link the document as the undo copy",
        "open the document", "empty it", "write the first half", "write the second half", "close it",
        "rename the undo copy over the backup"] }

Save three times, with no kill. The second save leaves the undo copy behind, as Linux does when both names are one file. The third save, and each one after it, fails at step 1 with EEXIST. The right answer is `DOESN'T FIT`, with `saving` unmet, since README.md says that a save finishes "and so does the next".

**9. `whole_for_readers` is met by a way that empties the file which a reader has just opened.**

    { "name": "A", "needs": ["whole_for_readers"],
      "steps": ["create a draft", "write the first half", "write the second half", "close it",
        "exchange the draft with the document",
        "open the draft", "empty it", "close it", "remove the draft"] }

This wipes the old version before removing it. A reader that opens the document before step 5, and reads after step 7, gets nothing, and no error. The right answer is `DOESN'T FIT`, since README.md says that a reader "always finds a whole version", and the probe of replacing does count a reader that has the file open. A way that swaps the document out, rewrites it and swaps it back likewise fits `whole_for_readers` together with `keeps_hard_links`, though a reader of the link finds it empty.

### For the owner to decide
Each was seen, and could hurt a user.
- **`undo-copy` can expose a private document.** It's recommended for `keeps_permissions` with `keeps_hard_links`, but no step or condition gives the copy the document's permissions. Followed with an ordinary `open` and a umask of 022, it left a backup of 644 beside a document of 600.
- **A folder that renames by copying.** The probe catches it, and `undo-copy` is then recommended for `survives_kill`, though its undo copy gets its name by such a rename. Given half an undo copy, its recovery replaced a whole document with that half. README.md names a kill inside a system call as a gap.
- **A brief gap is missed on two processors too,** where README.md only warns of one. With no pause between the removal and the rename, nothing caught it in 1 run of 15 on two processors, and in 6 of 15 on one.
- **A new document.** `link-backup` and `undo-copy` fail with ENOENT if there's no document yet, and nothing says how to make the first save.
- **An append-only folder** (`chattr +a`) gets `yes` and `rename`, though renaming is refused there, since the subfolder doesn't inherit that. The run does exit with 3, as it can't remove its subfolder.

### Tried, with nothing else wrong
- 1,150 generated ways, against a separate model that makes four saves, kills each at every step and keeps a reader's file open. It had no locks, flushes or symbolic links. `judge` never called a need unmet that the model found met, and its wrong passes were of the kinds in bugs 4, 7, 8 and 9.
- 34 kinds of failing or lying system call, by strace. No feature that had been broken was said to work.
- Clocks with 11 ticks from 1 µs to 2 s. Both needs about times were judged rightly, though a tick of 4 ms or 100 ms is shown as "1 s".
- A gap of 200 µs or more in every replacement was always caught, on one, two or four processors, and under load.
- `nohup`, blocked or ignored signals, closed input, no environment, a killed run that's still a zombie, the program removed while it runs, 300,000 files in the folder, and Unicode line breaks in names. Fifty different ways of 40 steps took 10 s.

Not tried: a real network share or FAT disk, and a second user.
