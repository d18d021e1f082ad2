# Will Saves Work Here
This program tells you whether your applications can safely save their files in a folder, such as a new network share, before you move staff to it. It runs on Linux.

Applications save in different ways. One overwrites its document, and another writes a draft and renames that over the document. Whether a way is safe depends on the folder, and on what the application needs. So the program tries 15 saving methods in a test subfolder, and kills its own writers midway while a reader watches. It then recommends a method for each application, and shows what went wrong with those that it rejects.

It has three commands. `check` recommends methods, `judge` tries the way that each application already saves, and `clean` removes what a crashed run has left.

## Checking a folder
Build the program from the top of this project. That takes a few minutes, since it also proves the claims and runs the tests.

    stet release -o out/will-saves-work

Then say what your applications need, and check a folder. This takes several seconds on a local disk.

    mkdir -p /tmp/new-folder
    cat > /tmp/needs.json <<'END'
    { "applications": [
      { "name": "Letters", "needs": ["whole_for_readers", "survives_kill"] },
      { "name": "Case register", "needs": ["survives_kill", "keeps_hard_links"] }
    ] }
    END
    out/will-saves-work check /tmp/new-folder --needs /tmp/needs.json

On an ordinary local disk it exits with 0, and near its end the report says:

    SUMMARY
      Letters        recommended: rename
      Case register  recommended: undo-copy

To check a real folder, run it from one of the new desktops, as one of the staff. examples/office.json is a larger needs file.

## Reading the report
The report begins with two tables of evidence, which it prints even without `--needs`. The first says which features work in the folder, such as replacement, links, locks, flushing, time precision and names that differ only by case. The second says which needs each method met. Then each application has a section. Here is part of one from the example:

    == Case register: recommended: undo-copy
      Needs:     saving, survives_kill, keeps_hard_links
      Steps:     create a draft, try to give it the document's permissions,
                 copy in the first half of the document, copy in the second half of the document,
                 flush it, close it, rename the draft to the undo copy, flush the folder,
                 open the document, empty it, write the first half, write the second half, flush it,
                 close it, rename the undo copy over the backup, flush the folder
      Recovery:  before each open or save, only while no save is under way, if there's an undo copy,
                 flush the folder, open the document, empty it, copy in the first half of the undo copy,
                 copy in the second half of the undo copy, flush it, close it, remove the undo copy,
                 flush the folder
      Provided:  each save's draft has a new name,
                 all the document's names and links share one undo copy
      ...
      Rejected:  overwrite
        Fails survives_kill (after a kill and a restart, the document is whole):
          1. writer: open the document
          2. writer: empty it
          3. writer: is killed
          4. reader: reads the document and finds it empty

- `Steps:` says what the application should do in each save. This method keeps the old version in an undo copy while it overwrites the document.
- `Recovery:` says how and when the application should put things right after a save that was cut short. Most methods need no recovery.
- `Provided:` lists conditions that the advice depends on. An application has to keep these and the recovery, as well as the steps.
- `Rejected:` names a method that doesn't suit, and gives the shortest failing sequence that was seen.

If no method suits an application, its heading says `NO METHOD`.

## Stating needs
The needs file is JSON, as in the example. Each application has a name and a list of these needs.

| Need | Meaning |
|-|-|
| `saving` | A save finishes, and leaves the new version, and so does the next. Every application is taken to need this |
| `whole_for_readers` | A reader, which takes no lock, always finds a whole version, even during a save |
| `survives_kill` | After a kill and a restart, the document is whole, and a finished save is still there. That goes for a longer or a shorter version, and for a document that was saved before |
| `saves_after_kill` | After any of those kills and a restart, the next save works |
| `one_writer` | A second writer is kept out until the save is over |
| `keeps_previous` | A finished save leaves the previous version as a backup |
| `keeps_permissions` | The document keeps its permission bits. Owners and ACLs aren't checked |
| `keeps_hard_links` | A hard link to the document shows the new version |
| `keeps_symbolic_links` | Saving to a symbolic link updates the file that it leads to |
| `millisecond_times` | A time that's set on a file is kept to a millisecond or better. It says nothing of the times that saves get |
| `times_show_changes` | Saves 20 ms apart have different times |
| `case_sensitive`, `case_insensitive` | Names that differ only by case are different files, or the same one |
| `survives_power_cut` | **Never confirmed.** At best the report names a candidate that flushes, and says that it's untested. The exit code is 1 |

## Judging the way that an application saves
`judge` probes the folder, and puts each application's own way of saving through the same trials and kills as a method. It tries the steps that you state, and not the application itself. `check` reads the same needs file, but doesn't try those steps.

Give the application a `"method"`, which is a name from `check`'s report, or 1 to 40 `"steps"`. examples/ways.json has one of each, and this is the second:

    { "name": "Notes", "needs": ["survives_kill", "keeps_hard_links"],
      "steps": ["open the document", "empty it", "write the first half", "write the second half", "close it"] }

This command judges them:

    out/will-saves-work judge /tmp/new-folder --needs examples/ways.json

It exits with 1, and says of that application:

    == Notes: DOESN'T FIT
      Unmet:     survives_kill
        Fails survives_kill (after a kill and a restart, the document is whole):
          1. writer: open the document
          2. writer: empty it
          3. writer: is killed
          4. reader: reads the document and finds it empty
      Instead:   recommended: undo-copy

Each application gets one of four verdicts.

| Verdict | Meaning |
|-|-|
| `fits` | `saving` and every stated need were seen to be met, given any `Recovery:` and `Provided:` lines below it |
| `NOT CONFIRMED` | Nothing is unmet, but it needs `survives_power_cut`. It survived the kills, and flushes in the order that a candidate does (see "What's proved") |
| `DOESN'T FIT` | The unmet needs follow, with their reasons and `check`'s verdict. If `saving` is unmet, it's listed alone |
| `NOT JUDGED` | No way of saving is stated |

### Wording the steps
In these wordings, FILE and OTHER are two different ones of `the document`, `the draft`, `the backup` and `the undo copy`.

| Wording | What it does |
|-|-|
| `create a draft`, `create the document`, `create the backup`, `create the undo copy` | Makes a file and opens it. The name has to be free |
| `open FILE` | Opens a file that exists, for writing |
| `empty it` | Cuts the open file to nothing |
| `write the first half`, `write the second half` | Writes half of the new version in the open file |
| `copy in the first half of FILE`, `copy in the second half of FILE` | Writes half of that file in the open file |
| `try to give it the document's permissions` | Sets the open file's permissions, if the folder lets it |
| `flush it`, `close it` | Flushes or closes the open file |
| `flush the folder` | Flushes the folder's names |
| `rename FILE to OTHER`, `rename FILE over OTHER` | Renames it. Onto a name that may be taken, it's a replacement in either wording |
| `exchange FILE with OTHER` | Swaps two names in one go |
| `hard-link FILE as OTHER` | Gives it a second name, which has to be free |
| `remove FILE` | Removes it, if it's there |
| `take a whole-file lock`, `take a byte-range lock`, `take a lock file`, `give up the lock` | Takes or gives up the save's lock |

Only one file may be open at a time. A save may take one lock, and a recovery none. Each list has to end with no file open and no lock held. A mistake stops `check` and `judge` before they touch the folder, and they name the application and the step.

### Stating a recovery
An application with steps may also have a `"recovery"` of up to 40 more. Those run after a kill and after each finished save, if there's an undo copy, holding any lock that the save takes. If they fail after a finished save, or undo it, `saving` is unmet.

The report's `Recovery:` line says "holding the lock" only if the save's first step takes it and its last gives it up. Otherwise it says "only while no save is under way".

## One line for each application
With `--brief`, `check` and `judge` test the folder as usual, and print just one line for each application, in order. It has three fields with tabs between them: the name, an answer and a detail. It has to be given with `--needs`, and the exit codes are the same.

| The report says | Answer | Detail |
|-|-|-|
| `recommended` | `yes` | The method's name |
| `NO METHOD` | `no` | `-` |
| `fits` | `yes` | `-` |
| `DOESN'T FIT` | `no` | The unmet needs, as in `whole_for_readers,survives_kill` |
| `NOT JUDGED` | `no` | `not judged` |
| `NOT CONFIRMED` | `no` | `not confirmed`, since a power cut is never tested |

A `yes` still depends on the full report's `Recovery:` and `Provided:` lines. As in the report, a tab, a line break or another control character in a name is printed as U+FFFD. Names aren't quoted, so import them as plain text if one begins with `=` or `"`. Otherwise a spreadsheet may take it for a formula, or swallow the lines after it.

## Cleanup
A run removes its subfolder when it ends, even after Ctrl-C. After a crash, the next `check`, `judge` or `clean` on that machine does.

    out/will-saves-work clean /tmp/new-folder

A file is removed only if its name has that run's checksum, and it holds nothing but the tester's sample data or is a link to another such name. Anything else stays, along with the subfolder, and is reported. But text that someone saves in one of those files just as it's being removed is lost. If another desktop crashed, and no check is running elsewhere, use `clean --other-machines`.

## Exit codes
| Exit code | `check` | `judge` | `clean` |
|-|-|-|-|
| 0 | Every application has a recommendation | Every application fits | No test subfolder is left |
| 1 | Some application has none | Some application isn't said to fit | One was kept, and it says why |
| 2 | The command line or the needs file is wrong | As for `check` | The command line is wrong |
| 3 | It couldn't finish, or couldn't remove its subfolder | As for `check` | It couldn't open the folder |

## How the trials work
The program first probes each feature of the folder. It then has child processes carry out each way of saving, and kills the writer after each step. It repeats those kills in a document's first save and its second, each making it longer and making it shorter.

The three needs about permissions and links have to hold after a finished save, and also after any recovery that runs and finishes after a kill, whether or not `survives_kill` is stated.

If a reader is ever disturbed while one whole version is renamed over another as the document, "replacing without disturbing readers" is `NO` for the whole run, even if its probe passed. The same goes for "exchanging two names". A way that swaps in half a version only fails by itself.

## What's proved
The compiler proves that the advice follows from the evidence, and that cleanup looks before it removes. That the evidence is a true picture of the folder is only tested.

These rules hold whatever the probes and trials record:
- A method is recommended, or named as a candidate for a power cut, only if the probe of each feature that its steps and the application's needs rely on has passed. src/reliance.stet lists what relies on what. Recording a trial's failure of a feature takes that pass away, and changes no other feature. That the trials notice and record such a failure is only tested.
- It also has to have passed the trials of `saving`, and of each stated need that depends on the method. `whole_for_readers`, `survives_kill`, `saves_after_kill` and `one_writer` have to pass after every step of a save, and the others at its end. For `survives_kill` and `saves_after_kill`, that's in each of the four saves that src/histories.stet lists. One failure rules it out. That links and permissions are also checked after each recovery is only tested.
- An application that has to come through a kill or a power cut is only advised to rename over its document if the probe found that replacing doesn't disturb readers.
- If some method qualifies, the application isn't turned away. But one that has to survive a power cut only ever gets a candidate, and never a recommendation.
- A stated way fits just if it passes the same probes and trials that a method has to, and the application doesn't have to survive a power cut. If it does have to, the way is "not confirmed" just if it also meets `survives_kill` and flushes in a candidate's order.
- The exit code is 0 just if every application has a recommendation, or for `judge`, just if every one fits.
- A brief line's answer is `yes` just if the application gets a recommendation, or its way fits. A method that's named there has qualified.
- The sequence that's chosen for a rejected method or an unmet need was recorded, and no shorter one that counts against it was.
- A save's rename onto the document counts as a replacement in either wording, if no earlier step has removed or moved the document. Finding the other renames that land on a taken name is only tested.

**It isn't proved that a way which passes the trials always meets the need.** `judge` can say `fits` of steps that damage a document, in the ways that "What a report can't show" lists.

A candidate for a power cut is proved to list its steps in this order (src/durability.stet). That says nothing of what a disk does with a flush.
- It flushes a file's new data before it does anything else, apart from setting its permissions.
- It flushes the folder after its last change to a name, apart from a lock file's.
- Its save never removes the document or renames it away, though it may exchange it with another file.
- Its save only opens or writes in the document once an undo copy has been renamed into place, and that name is flushed. Finding the writes that reach the document under another name is only tested.
- Any recovery begins by flushing the folder.

These rules are proved of cleanup:
- It removes a file only after finding that it has one of the run's names, and either links to such a name or holds only zeros and bytes that the samples have at the same positions. The only folder that it removes is the run's own, if that's empty. A file that someone changes between that look and its removal isn't protected.
- It cleans up after another run on this machine only once the system has said that its process doesn't exist, or that the id now belongs to another. It cleans up after another machine's only for `clean --other-machines`.
- Nothing else calls for a file's removal, apart from the steps of the child writers. That no rename or write lands on someone else's file is only tested.

The only signal that's used to kill a writer is SIGKILL.

## What's only tested
The proofs begin at the recorded evidence, and end at the verdict, the sequence and the exit code. These are tested:
- **That the probes and trials see what's there.** The whole program runs on simulated folders that lack links, locks or flushes, or ignore case, and on ones that say yes to a call and then do something else (src/faulty_folder.tests). Each has to give exactly the findings that were worked out by hand. Each kind of fault of a lock or a clock goes through a whole check, and further cases through just the probes. A fault mustn't change the results of a way that doesn't rely on it.
- **That a gap in any rename or exchange counts against that feature,** by putting one in each swap of four ways' trials in turn, and that a way's own mistakes never do.
- **That each need is checked at the points that src/needs.stet gives for it,** including after recoveries.
- **That kills are judged rightly.** For 48 ways with an undo copy, the results for kills, links and permissions have to match a plain model's, which tries versions of three lengths in every order (src/kill_model.tests).
- **That each method but `move-aside` gives a file the document's permissions before it writes in it.**
- **That a writer does what a step says.** Each method's steps are carried out on a simulated disk whose power is cut after each step, and during a recovery. Just the methods that flush keep the document. A recovery is also killed after each step. That tests the methods, and is no evidence about your folder.
- **That stated steps are read as they're worded,** that each kind of mistake is refused, and that each method is the same way by name and written out. In three faulty folders, `judge` has to say of each method and each need that can be observed just what `check` does.
- **That a recovery is run after a finished save,** with ways whose recoveries undo the save, fail, tidy up or spoil something else.
- **That every rename onto a taken name is foreseen,** by carrying out generated saves, kills and recoveries on a simulated disk.
- **That the report says what was decided,** by reading it back for generated evidence, that it gives each method's conditions, that it only offers a lock as a recovery's guard if that covers the save, and that a rejected method has a sequence to print. `judge`'s report is compared with examples. So is each command's choice of report and exit code.
- **That each application has one brief line of three fields,** and that it says what the full report does, for generated names and evidence.
- **That nothing changes outside the test subfolder,** and that a writer only touches the run's own names, whatever steps are generated for it. At run time, the limits in package.stet also keep the program to the paths on its command line.
- **That cleanup does remove what the tester made,** after any generated steps, and after a crash or a power cut partway, and that it tells subfolders and machines apart.
- **That a live run is safe from a cleanup that can't see its process,** as in a container, since it locks its subfolder. If its files are taken all the same, it ends with no report.

The scripts in test/ and slow/ use real processes and signals. Some use strace to make system calls fail or lie, and read the advice that `check` then gives. The program hasn't been run on a real network share or FAT disk.

## What a report can't show
A report can't show these things about the folder:
- What a power cut would do, or how a share looks from two desktops at once, or to a second user. A colleague who can't replace the document, as in a sticky folder, or can't open its lock file or undo copy, goes unnoticed.
- A gap in a rename or an exchange that's too brief for the reader to catch. That can happen on any number of processors. The replacement is then trusted with a kill, too.
- That a feature which is shown as `yes` never failed in some other way during the trials. One refused flush, say, only counts against the way that met it.
- What a kill in the middle of a system call would do. A folder that renames by copying can be advised to use `undo-copy`, though such a kill could leave half an undo copy, which the recovery would put in the document.
- Rules of the folder that its subfolders don't inherit. An append-only folder (`chattr +a`) is advised to rename, though it refuses that. The run does exit with 3, since it can't remove its subfolder.
- A clock that ticks less often than every 20 ms, if its ticks are uneven and it's only a little coarser than that, or the folder is slow. And the finest time is one of seven steps, so a tick of 4 ms or 100 ms is shown as "1 s".

Nor can it show these things about a way of saving, which can fit all the same:
- **How a new document's first save goes.** Every trial starts with a document. `link-backup`, `flock-link-backup`, `exchange`, the three undo-copy methods, `move-aside` and `overwrite` all fail if there's none yet, so an application has to make it some other way.
- **A third save, or a later one.** `saving` is tried with two, so a way whose third save always fails can meet it. No writer is killed after more than one earlier save, or after an earlier kill.
- **What a reader finds during a recovery.** A way can meet `whole_for_readers` though its recovery empties the document.
- **What a reader finds in a file that it already has open, or through a hard link.** A way can meet `whole_for_readers` though it swaps the old version out and then empties it.
- **A hard link after a second save.** A way that writes in the document and then replaces it can meet `keeps_hard_links`, though the link never changes again.
- **Links and permissions after a kill that no recovery follows,** or whose recovery fails.
- **Who can read a stated way's drafts and backups.** `keeps_permissions` is only about the document.
- **A kill during a recovery.** One that moves the undo copy away before it's done can lose the document.
- **A recovery that's run twice,** with no save in between. One that leaves the undo copy in place may bring the damage back.
- **Whether an application can keep to "only while no save is under way".** A way with no lock can meet `one_writer` by creating its undo copy first, though a second writer that recovers removes that and gets in.
- **Whether an application really takes the steps** that are stated for it.

A verdict can also be too harsh. A way with a lock file and any recovery fails `survives_kill`, even if the document stays whole, since the killed writer's lock file keeps the recovery from starting.

## Working on the program
A change has to pass these two commands. The second also runs the scripts in test/, some of which skip themselves if strace can't run.

    stet prove --thorough
    stet test --thorough --scripts

The script in slow/ judges ten of the longest ways, and neither command runs it. Run it by hand in an empty folder, with the built program's whole path in `PROGRAM`. It prints nothing if it passes.

    stet build
    (top=$PWD && cd "$(mktemp -d)" && PROGRAM="$top/tmp/main" "$top/slow/longest.sh")

NOTES.md lists the rules that must always hold, and those that this page doesn't give.
