# Notes

## Open questions about the spec
- **How does an application state its needs?** The spec doesn't say. Here it's a JSON file that picks from a fixed list of needs (README.md).
- **What should an application that has to survive a power cut be told?** Killing processes can't show that. It gets no recommendation, just a candidate that's marked as unconfirmed, and the run exits with 1.
- **Do the folders have to be tested from two desktops at once?** The spec speaks of child writers, so all processes run on one machine. The report says so, since a network share may treat two machines differently.

## Rules that must always hold
1. A method is recommended only if every feature it relies on was observed to work.
2. A method is recommended only if it was seen to meet each of the application's needs, at every step where that need is checked. What wasn't tried never counts as a pass.
3. Surviving a killed process is never reported as proof of surviving a power cut.
4. Cleanup removes only the tester's own files, even after its own crash.
5. The tester changes nothing outside its test subfolders, and leaves a run that's still going alone.
6. A rejected method comes with the shortest failing sequence that was observed.
