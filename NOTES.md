# Notes

## Open questions about the spec
- **How does an application state its needs?** The spec doesn't say. Here it's a JSON file that picks from a fixed list of needs (README.md).
- **What should an application that has to survive a power cut be told?** Killing processes can't show that. It gets no recommendation, just a candidate that's marked as unconfirmed, and the run exits with 1.
- **Do the folders have to be tested from two desktops at once?** The spec speaks of child writers, so all processes run on one machine. The report says so, since a network share may treat two machines differently.
- **May two desktops with the same host name test one folder at once?** Cloned ones might. Each takes the other's run for a crashed one, unless the share passes a folder's lock between machines, and the run that loses its files ends with no report. Telling them apart by /etc/machine-id would need that file to differ, and the tester to be allowed to read it.
- **Should several users' access be tested?** The subfolder is private and one user does everything. So a colleague who can't replace the document, as in a sticky folder, or can't open its lock file or undo copy, goes unnoticed. Testing that would take a second account.
- **Do needs have to be tried together?** Each is tried alone. With `keeps_hard_links` or `keeps_symbolic_links`, a lock or an undo copy only protects the document if all its names share it. The report says so, but doesn't say how to arrange that. The alternative is to recommend nothing for those combinations.
- **Does `millisecond_times` mean the times that saves get?** Here it means that a time which is set is kept. The times that saves get are only covered by `times_show_changes`, which is probed once for the folder and not for each method.
- **Does cleanup have to protect a file that's changed at the instant it's removed?** It looks and then removes, so a user's save to one of the tester's own names in between is lost. Only the same user or root can get into the subfolder. The alternative is never to remove a crashed run's files unasked.

## Rules that must always hold
1. A method is recommended only if every feature it relies on was observed to work.
2. A method is recommended only if it was seen to meet each of the application's needs, at every step where that need is checked. What wasn't tried never counts as a pass.
3. Surviving a killed process is never reported as proof of surviving a power cut.
4. Cleanup removes only the tester's own files, even after its own crash.
5. The tester changes nothing outside its test subfolders, and leaves a run that's still going alone.
6. A rejected method comes with the shortest failing sequence that was observed.

## Other rules
- Of the methods that suit an application, the first in the report's table is recommended. Those that flush come first, and among them those with no lock.
- A method that relies on a feature which didn't work isn't tried. Its failing sequence is the probe's.
- Unless replacing was seen not to disturb readers, no method that renames over the document is trusted with a kill or a power cut, and no method at all with `whole_for_readers`.
- A probe has to see a call's effect, and not just its success. Flushes are the exception, and are only reported as accepted.
- Writes 20 ms apart have to get a new time in each of three tries, and the times mustn't all be whole ticks of a clock that's coarser than that.
- A recovery flushes the folder before it touches the document, since the killed writer may not have flushed the undo copy's name.
- A sequence's length is its number of events. A method that's rejected only because it never flushes has no sequence.
- A lock that's denied (EACCES) counts as held by someone else.
- Giving a draft the document's permissions is best effort, so a folder that refuses it only fails `keeps_permissions`.
- A step that gets no answer in 60 seconds has failed. A writer that dies by itself ends the run with no report, and so does a folder in which the tester can't make or remove its files.
- If `--needs` is given twice, only the last file is used.
- An unknown need or field in the needs file stops the run before it touches the folder.
- The test subfolder is private to the user who ran the check, so that user or root has to clean it up.
- A run locks its subfolder, and no cleanup enters one that's locked, even with `--other-machines`. On a share, only the same machine may see that lock.
- Machines are told apart by host name, so desktops that test one folder at the same time need different ones. If one's cleanup does take another's files, that check ends with no report.
- The `writer` command is the tester's own child process, and only works inside a test subfolder.
