# Notes

## Rules that must always hold
1. A method is recommended, or a stated way is said to fit, only if those very steps were seen to meet each of the application's needs, wherever that need is checked, and every feature that they rely on was seen to work. What wasn't tried never counts as a pass. Once a feature has passed its probe, only a disturbed reader rules it out for the whole run. Any other failure in a trial, such as one refused flush, counts against just the way that met it.
2. A way is judged the same by name or written out as steps, whatever other applications are listed. Its own mistakes never change another application's answer.
3. A way that fits still has its stated links and permissions after a kill and its recovery.
4. Surviving a killed process is never reported as proof of surviving a power cut.
5. Whatever the steps, the tester touches only its own files in its test subfolders, and leaves a run that's still going alone. Cleanup removes all of those files and no others, even after the tester's own crash.
6. A rejected method comes with the shortest failing sequence that was observed.
7. With `--brief`, each application has exactly one line of three fields, whatever its name, and that line says nothing that the full report wouldn't.

## Other rules

### The command line and the needs file
- Giving `--needs` twice is a mistake in the command line. An unknown need or field in the needs file stops the run before it touches the folder.
- Only the first mistake in the stated ways is reported. If a list ends with a file open or a lock held, the step at fault is the one that opened or took it.
- A save can't take a second lock even if it has given up the first, and a recovery can't give up a lock.
- An empty recovery is the same as none, but may still only be given with `"steps"`.
- The `writer` command is the tester's own child process, and only works inside a test subfolder.

### Probes
- A probe has to see a call's effect, and not just its success. Flushes are the exception, and are only reported as accepted.
- `times_show_changes` is probed once for the folder, and not for each way of saving. Writes 20 ms apart have to get a new time in each of three tries, and the times mustn't all be whole ticks of a clock that's coarser than that.
- A lock that's denied (EACCES) counts as held by someone else.

### Trials
- A way that relies on a feature which didn't work isn't tried. Its failing sequence is the feature's.
- A step that gets no answer in 60 seconds has failed. A writer that dies by itself ends the run with no report, and so does a folder in which the tester can't make or remove its files.
- Every way is killed in a first save that makes the document longer. Once it has failed `saving`, it isn't killed in the rest of the four saves, so the table never says `ok` of its kills.
- Each need is tried alone. With `keeps_hard_links` or `keeps_symbolic_links`, a lock or an undo copy only protects the document if all its names share it. The report says so, but not how to arrange that.
- `one_writer` is only met if the very first step keeps a second writer out, until the last step is done.
- Giving a draft the document's permissions is best effort, so a folder that refuses it only fails `keeps_permissions`.
- A rename is a replacement if it says "over", or if its new name may be taken, even if only in a later save, after a kill or in the recovery. The undo copy's name is free at the start of a save if the recovery leaves it so. A replacement relies on "replacing a file by renaming". Sequences keep the stated wording.
- Unless replacing was seen not to disturb readers, no way that replaces the document is trusted with a kill or a power cut, and no way at all with `whole_for_readers`.

### Recoveries
- A save has to meet each need by itself, before any recovery. One that leaves the new version for the recovery to move into place fails `saving`. So does one of `check`'s own methods, in a folder where its recovery would undo it.
- If the recovery after a finished save only spoils the backup, the permissions, a link or a save that follows a kill, just that need is unmet.
- The trials' recoveries take the save's lock whatever the `Recovery:` line says, except that links and permissions are checked after recovering from a kill just as that line says.
- Each save and each recovery has a draft of its own, so a recovery can't reach a save's, whether that was killed or finished.

### Power cuts
- For a stated way, `survives_power_cut` is unmet if `survives_kill` would be, if the steps flush neither a file nor the folder, or if they or the recovery break the order that README.md promises of a candidate.
- In that order, writing in a file that's the document under another name, or has become it, counts as writing in the document.

### Reports
- Of the methods that suit an application, the first in the report's table is recommended. Those that flush come first, and among them those with no lock. `check` never recommends an application's own steps.
- A sequence's length is its number of events. A method that's rejected only because it never flushes has no sequence.
- Each condition under `Provided:` is given once, whichever step of the save or the recovery makes the draft or the undo copy.

### The test subfolder
- It's private to the user who ran the check, so only that user or root can enter it or clean it up.
- A run locks its subfolder, and no cleanup enters one that's locked, even with `--other-machines`. On a share, only the same machine may see that lock.
- Machines are told apart by host name, so desktops that test one folder at the same time need different ones, even if they're clones. If one's cleanup does take another's files, that check ends with no report.
