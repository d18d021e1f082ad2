# Notes

## Open questions about the spec
- **Should a step that's refused in a trial count against its feature for the whole run?** The ticket only says so of a reader that's disturbed by a rename or an exchange. A refusal can be the way's own doing, as when it renames an open file on a share, and then mustn't count against others (rule 13). So any other failure in a trial, such as one refused flush, only counts against the way that met it.

## Rules that must always hold
1. A method is recommended only if every feature it relies on was observed to work.
2. A method is recommended only if it was seen to meet each of the application's needs, at every step where that need is checked. What wasn't tried never counts as a pass.
3. Surviving a killed process is never reported as proof of surviving a power cut.
4. Cleanup removes only the tester's own files, even after its own crash.
5. The tester changes nothing outside its test subfolders, and leaves a run that's still going alone.
6. A rejected method comes with the shortest failing sequence that was observed.
7. A stated way fits only if those very steps were seen to meet every need, and every feature that they rely on was seen to work.
8. A method that's written out as steps is judged just as it is by name, whatever other applications are listed.
9. Whatever the steps, only the tester's own files are touched, and cleanup removes them all.
10. With `--brief`, there's exactly one line of three fields for each application, whatever its name.
11. A brief line says nothing that the full report wouldn't.
12. Nothing is recommended, or said to fit, if a feature that it relies on was seen to fail anywhere in the run.
13. A way's own mistakes never change another application's answer.
14. A way that fits still has its stated links and permissions after a kill and its recovery.

## Other rules
- An application states its needs in a JSON file, from a fixed list.
- An application that has to survive a power cut is never given a recommendation or told that its way fits. At best it's told "NOT CONFIRMED", and the run exits with 1.
- All the writers and the reader run on one machine, so how a share treats two desktops at once isn't tested.
- One user does everything. A colleague who can't replace the document, as in a sticky folder, or can't open its lock file or undo copy, goes unnoticed.
- Each need is tried alone. With `keeps_hard_links` or `keeps_symbolic_links`, a lock or an undo copy only protects the document if all its names share it. The report says so, but not how to arrange that.
- `millisecond_times` is about times that are set. The times that saves get are only covered by `times_show_changes`, which is probed once for the folder and not for each way of saving.
- Cleanup looks at a file and then removes it, so a save to one of the tester's own names in between is lost. Only the same user or root can get into the subfolder.
- Of the methods that suit an application, the first in the report's table is recommended. Those that flush come first, and among them those with no lock.
- A method that relies on a feature which didn't work isn't tried. Its failing sequence is the probe's.
- Unless replacing was seen not to disturb readers, no method that renames over the document is trusted with a kill or a power cut, and no method at all with `whole_for_readers`.
- In every trial, a reader watches each rename or exchange that puts one whole version in the place of another as the document. If it's ever disturbed, "replacing without disturbing readers" or "exchanging two names" is `NO` for the whole run, with the sequence seen. If either file wasn't whole beforehand, only that way is at fault.
- `survives_kill` and `saves_after_kill` have to hold after a kill at each step of four saves: a document's first and its second, each making it longer and making it shorter. Once a way has failed `saving`, it isn't killed in the rest of those, so the table never says `ok` of its kills.
- After a kill at any step of a first or second save, a recovery that runs and finishes has to leave the document its permissions, hard links and symbolic links. Otherwise that need is unmet, whether or not `survives_kill` is stated. Where no recovery runs, or it fails, these three needs aren't affected.
- A probe has to see a call's effect, and not just its success. Flushes are the exception, and are only reported as accepted.
- Writes 20 ms apart have to get a new time in each of three tries, and the times mustn't all be whole ticks of a clock that's coarser than that.
- A recovery flushes the folder before it touches the document, since the killed writer may not have flushed the undo copy's name.
- A sequence's length is its number of events. A method that's rejected only because it never flushes has no sequence.
- A lock that's denied (EACCES) counts as held by someone else.
- Giving a draft the document's permissions is best effort, so a folder that refuses it only fails `keeps_permissions`.
- A step that gets no answer in 60 seconds has failed. A writer that dies by itself ends the run with no report, and so does a folder in which the tester can't make or remove its files.
- Giving `--needs` twice is a mistake in the command line.
- An unknown need or field in the needs file stops the run before it touches the folder.
- The test subfolder is private to the user who ran the check, so that user or root has to clean it up.
- A run locks its subfolder, and no cleanup enters one that's locked, even with `--other-machines`. On a share, only the same machine may see that lock.
- Machines are told apart by host name, so desktops that test one folder at the same time need different ones, even if they're clones. If one's cleanup does take another's files, that check ends with no report.
- The `writer` command is the tester's own child process, and only works inside a test subfolder.
- `check` refuses the same mistakes in a stated way as `judge` does, and otherwise ignores it. It never recommends an application's own steps.
- Only the first mistake in the stated ways is reported. If a list ends with a file open or a lock held, the step at fault is the one that opened or took it.
- A save takes at most one lock in all, even if it has given the first up.
- A recovery also runs after each finished save that leaves an undo copy, before the next save. If it then fails or undoes the save, `saving` is unmet. If it only spoils the backup, the permissions, a link or a save that follows a kill, just that need is.
- A save has to meet each need by itself, before any recovery. One that leaves the new version for the recovery to move into place fails `saving`. So does one of `check`'s own methods, in a folder where its recovery would undo it.
- `Recovery:` says "holding the lock" only if the save's first step takes it and its last gives it up, and otherwise "only while no save is under way". The trials' recoveries take the save's lock either way, except that links and permissions are checked after recovering just as that line says.
- A recovery's lock is taken and given up for it, so it may do neither. An empty recovery is the same as none, but still needs steps.
- A rename is a replacement if it says "over", or if its new name may be taken, even if only in a later save, after a kill or in the recovery. The undo copy's name is free at the start of a save if the recovery leaves it so. A replacement relies on replacing, and onto the document it needs replacing not to disturb readers before it's trusted with a kill or a power cut. Sequences keep the stated wording.
- Each save and each recovery has a draft of its own, so a recovery can't reach a save's, whether that was killed or finished.
- `one_writer` is only met if the very first step keeps a second writer out, until the last step is done.
- For a stated way, `survives_power_cut` is unmet if `survives_kill` would be, if the steps flush neither a file nor the folder, or if they or the recovery break the order that README.md promises of a candidate.
- In that order, setting permissions doesn't count. Opening the document counts as writing in it, and so does writing in a file that's the document under another name or has become it. Only a rename makes an undo copy that counts, and a recovery has to begin by flushing the folder.
- Each condition under `Provided:` is given once, whichever step of the save or the recovery makes the draft or the undo copy.
