# Notes

## Open questions about the spec
- **How does an application state its needs?** The spec doesn't say. Here it's a JSON file that picks from a fixed list of needs (README.md).
- **What should an application that has to survive a power cut be told?** Killing processes can't show that. It gets no recommendation, just a candidate that's marked as unconfirmed, and the run exits with 1.
- **Do the folders have to be tested from two desktops at once?** The spec speaks of child writers, so all processes run on one machine. The report says so, since a network share may treat two machines differently.

## Rules that must always hold
1. A method is recommended only if every feature it relies on was observed to work.
2. A method is recommended only if it was seen to meet each of the application's needs, at every step where that need is checked. What wasn't tried never counts as a pass.
3. Surviving a killed process is never reported as proof of surviving a power cut.
4. Cleanup removes only the tester's own files, even after its own crash.
5. The tester changes nothing outside its test subfolders, and leaves a run that's still going alone.
6. A rejected method comes with the shortest failing sequence that was observed.

## Other rules
- Of the methods that suit an application, the first in the report's table is recommended. Those that flush come first, and among them those with no lock.
- A method that relies on a feature which didn't work isn't tried. Its failing sequence is the probe's.
- Unless replacing was seen not to disturb readers, no method that renames over the document is trusted with a kill or a power cut, and no method at all with `whole_for_readers`.
- A probe has to see a call's effect, and not just its success. Flushes are the exception, and are only reported as accepted.
- Writes 20 ms apart have to get a new time in each of three tries, and the times mustn't all be whole ticks of a clock that's coarser than that.
- A recovery flushes the folder before it touches the document, since the killed writer may not have flushed the undo copy's name.
- A sequence's length is its number of events. A method that's rejected only because it never flushes has no sequence.
- Giving a draft the document's permissions is best effort, so a folder that refuses it only fails `keeps_permissions`.
- A step that gets no answer in 60 seconds has failed. A writer that dies by itself ends the run with no report, and so does a folder in which the tester can't make or remove its files.
- An unknown need or field in the needs file stops the run before it touches the folder.
- The test subfolder is private to the user who ran the check, so that user or root has to clean it up.
- A run locks its subfolder, and no cleanup enters one that's locked, even with `--other-machines`. On a share, only the same machine may see that lock.
- Machines are told apart by host name, so desktops that test one folder at the same time need different ones. If one's cleanup does take another's files, that check ends with no report.
- The `writer` command is the tester's own child process, and only works inside a test subfolder.
