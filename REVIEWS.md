# Reviews

## 2027-01-09, of e5dcc2c
Four bugs, all of them a wrong `fits` from `judge`. None was found in `check`'s advice, in cleanup or in the form of a brief line.

### Bugs, worst first
Each input is one application, run as `judge FOLDER --needs FILE` on a local disk. Each time the program said `fits`, exited with 0, and with `--brief` said `yes`. The harm was then seen by carrying out the same steps with plain system calls, keeping to the report's `Recovery:` and `Provided:` lines.

**1. `survives_kill` is met by a way that corrupts the document if the killed save was making it shorter.**

    { "name": "A", "needs": ["survives_kill", "saves_after_kill"],
      "steps": ["create a draft", "write the first half", "write the second half", "close it",
        "rename the draft to the undo copy",
        "open the document", "empty it", "write the first half", "write the second half", "close it",
        "remove the undo copy"],
      "recovery": ["open the document", "copy in the first half of the undo copy",
        "copy in the second half of the undo copy", "close it", "remove the undo copy"] }

Save `NEW!` over `old old old old`, kill the writer after step 5, and recover. The document is now `NEW!old old old`, and the undo copy is gone. The right answer is `DOESN'T FIT`, with `survives_kill` unmet, since README.md says that "after a kill and a restart, the document is whole".

**2. Links and permissions count as kept, though the recovery from a kill destroys them.**

    { "name": "A", "needs": ["survives_kill", "keeps_hard_links", "keeps_symbolic_links", "keeps_permissions"],
      "steps": ["create a draft", "copy in the first half of the document",
        "copy in the second half of the document", "close it", "rename the draft to the undo copy",
        "open the document", "empty it", "write the first half", "write the second half", "close it",
        "remove the undo copy"],
      "recovery": ["rename the undo copy over the document"] }

Kill the writer after step 7, recover, and save again. A hard link to the document is left empty for good. If the document was a symbolic link, the link is gone, and the file that it led to is left empty. Permissions of 640 have become 600. The right answer is `DOESN'T FIT`, since the application asked both to come through a kill and to keep these. NOTES.md does say that each need is tried alone, but it only warns of names that don't share an undo copy, and here they share one.

**3. `whole_for_readers` is met by a way whose recovery empties the document in front of readers.**

    { "name": "A", "needs": ["whole_for_readers", "survives_kill"],
      "steps": ["create a draft", "write the first half", "write the second half", "close it",
        "rename the draft over the document",
        "create a draft", "copy in the first half of the document",
        "copy in the second half of the document", "close it", "rename the draft to the undo copy"],
      "recovery": ["open the document", "empty it", "copy in the first half of the undo copy",
        "copy in the second half of the undo copy", "close it", "remove the undo copy"] }

This recovery runs after every save, with no kill, and a reader finds the document empty and then half written. The right answer is `DOESN'T FIT`, with `whole_for_readers` unmet, since README.md says that a reader "always finds a whole version". A way whose recovery only runs after a kill gets the same `fits`: move the last five steps to the front, and end with "remove the undo copy".

**4. `keeps_hard_links` is met by a way that cuts the link in its first save.**

    { "name": "A", "needs": ["keeps_hard_links"],
      "steps": ["open the document", "empty it", "write the first half", "write the second half", "close it",
        "create a draft", "write the first half", "write the second half", "close it",
        "rename the draft over the document"] }

Save `ONE!` and then `TWO!`. The document has `TWO!`, and the link still has `ONE!`. The right answer is `DOESN'T FIT`, since README.md says that the link "shows the new version".

### For the owner to decide
These look deliberate, or are gaps that README.md or NOTES.md names. Each was seen, and could hurt a user.
- **A recovery that's run twice.** Bug 2's steps, with the recovery `["exchange the undo copy with the document"]`, fit `survives_kill`. After a kill at step 7, the first open restores the document, and the second brings the empty one back. The report says to recover "before each open or save", and doesn't mention this gap.
- **A kill during a recovery.** The same steps fit with a recovery that first renames the undo copy to the draft, and then copies that back. A kill after that rename leaves an empty document, and no undo copy.
- **`one_writer` with no lock.** A save that begins with "create the undo copy", and whose recovery removes it, fits `one_writer`. A second writer that recovers first gets in. The report says to recover "only while no save is under way", which this application has no means of knowing, and a brief `yes` leaves that out.
- **A name that begins with `"`** swallows the brief lines after it in a reader that honors quotes. Python's csv module read five lines as two rows. `=1+1` is printed as it is, too.
- **A save during cleanup.** With the removal delayed by strace, text that was added to one of the tester's files after cleanup had looked at it was removed with the file.
- **Two harsh verdicts,** which could have an office change an application for nothing. A flushed save by renaming that sets the draft's permissions between its last write and its flush is told that it "flushes too little or too late". And a save by renaming under a lock file stops meeting `survives_kill` once it's given the recovery `["remove the undo copy"]`, though it makes no undo copy and the document stays whole.

### Tried, with nothing wrong
- Folders reached by a link, with odd or non-UTF-8 names, holding a FIFO or a dangling link, on tmpfs, inside a crashed run's subfolder, and renamed during a run.
- Needs files that were piped, cut short, doubled, or had a BOM or a repeated field. Names that repeat, look like headings, or hold control characters. 5,000 applications took under 3 s.
- Twelve checks at once beside `clean --other-machines`, one processor, and 24 runs suspended for over a minute. All gave the same report, byte for byte.
- SIGTERM, SIGHUP and SIGKILL, few file descriptors, and a full or closed output. Leftovers that someone had edited or added to, or that were a symbolic link, were kept.

Not tried: a network share, FAT, a second user, a coarse clock, and a replacement whose gap is too brief to catch.
