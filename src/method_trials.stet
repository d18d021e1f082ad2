// Puts ways of saving through their trials, and records a check for each need at each step.
import file_details
import ./evidence { Evidence, Results }
import ./features { Feature }
import ./histories { Kill }
import ./kill_trials
import ./names { Role }
import ./needs { Need }
import ./samples { Version }
import ./trial { Lab, Mishap, Trial, mishap_in }
import ./way_tester { WayTester }
import ./ways { Way }

// The writers' new files start as 0o600, so this can only come from the old document.
const unusual_mode = 0o640

// A document that's in use has been saved before, so a save meets whatever the last one left.
fn try_saving_twice(edit lab: Lab, edit tester: WayTester) {
  var backup_checks = List<Mishap?>()
  save_mishap = lab.attempt(trial => {
    tester.save(edit trial, :first_writer, saved => saved.confirm_saved(:document, :first_writer))
    tester.save(edit trial, :second_writer, saved => {
      saved.confirm_saved(:document, :second_writer)
      backup_checks.push(saved.check(:backup, [saved.saved_by(:first_writer)]))
    })
  })

  last = tester.way.steps.size
  for mishap in backup_checks { tester.record(:keeps_previous, last, mishap) }
  tester.record(:saving, last, save_mishap)
}

// After each step a second writer tries to begin a save, which it may only do after the last.
fn race_writers(edit trial: Trial, edit tester: WayTester) {
  steps = tester.way.steps
  for at, step in steps {
    tester.run(edit trial, :first_writer, [step])
    mishap = mishap_in(() => {
      if at + 1 < steps.size {
        trial.confirm_kept_out(:second_writer, steps[0])
      } else {
        if tester.needs_recovery(trial) { tester.recover(edit trial) }
        tester.run(edit trial, :second_writer, steps[..1])
      }
    })

    tester.record(:one_writer, at + 1, mishap)
    if mishap is not none { return }  // The second writer may have disturbed the first.
  }
}

// What a document has apart from its contents. Its trials start with those at `contents_at`.
table Asset     | need: Need            | feature: Feature | contents_at: Role {
  permissions   | :keeps_permissions    | :permissions     | :document
  hard_link     | :keeps_hard_links     | :hard_links      | :document
  symbolic_link | :keeps_symbolic_links | :symbolic_links  | :other_name
}

fn give_asset(edit trial: Trial, asset: Asset) {
  (document, other) = (trial.name(:document), trial.name(:other_name))
  match asset {
    :permissions => trial.set_mode(unusual_mode)
    :hard_link => trial.set_up("give the document another name, by a hard link", folder => {
      file_details.make_hard_link_in(folder, document, other)
    })
    // The trial starts with it moved, since the folder may refuse renames.
    :symbolic_link => {
      trial.note("move the document to another name")
      trial.make_symlink(:document, to: :other_name)
    }
  }
}

fn confirm_permissions(trial: Trial) {
  if trial.check_mode(unusual_mode) is some(mishap) { fail mishap }
}

fn confirm_symbolic_link(trial: Trial) {
  if trial.folder().stat(trial.name(:document))?.kind is not some(:link) {
    fail trial.ending_in("reader: finds that the link is gone")
  }
}

// Not every share gives a file's names one inode number, so this looks for the link's effect.
fn confirm_hard_link(edit trial: Trial) {
  // A name that has been parted from the document mustn't pass by having this version already.
  has_short = trial.check(:other_name, [:whole(:short)]) is none
  version = if has_short { Version.long } else { Version.short }
  document = trial.name(:document)
  trial.set_up("write {version.title} in the document", folder => {
    file = folder.open_to_write(document, durable: false)
    file.resize(0)
    file.write_at(0, version.bytes())
    file.close()
  })

  trial.confirm(:other_name, :whole(version))
}

fn save_with_hard_link(edit trial: Trial, edit tester: WayTester) {
  tester.run(edit trial, :first_writer, tester.way.steps)
  trial.confirm_saved(:other_name, :first_writer)

  // If a recovery parts the two names, it only shows in the next save.
  if tester.needs_recovery(trial) {
    tester.recover(edit trial)
    trial.confirm_saved(:other_name, :first_writer)
    tester.save(
      edit trial,
      :second_writer,
      saved => saved.confirm_saved(:other_name, :second_writer),
    )
  }
}

fn save_with(edit trial: Trial, asset: Asset, edit tester: WayTester) {
  give_asset(edit trial, asset)
  match asset {
    :permissions => tester.save(edit trial, :first_writer, saved => confirm_permissions(saved))
    :hard_link => save_with_hard_link(edit trial, edit tester)
    :symbolic_link => tester.save(edit trial, :first_writer, saved => {
      saved.confirm_saved(:other_name, :first_writer)
      confirm_symbolic_link(saved)
    })
  }
}

fn recover_with(edit trial: Trial, asset: Asset, edit tester: WayTester, kill: Kill) {
  give_asset(edit trial, asset)
  tester.save_until_killed(edit trial, kill, asset.contents_at)

  // A lock that the report doesn't tell a recovery to take can't be trusted to hold it back. One
  // that doesn't finish counts against the needs that are about kills.
  if mishap_in(() => tester.recover_holding(edit trial, tester.way.covering_lock())) is not none {
    return
  }

  trial.release(:second_writer)
  match asset {
    :permissions => confirm_permissions(trial)
    :hard_link => confirm_hard_link(edit trial)
    :symbolic_link => confirm_symbolic_link(trial)
  }
}

// A finished save has to leave the document this, and so does each recovery that finishes.
fn try_keeping(edit lab: Lab, asset: Asset, edit tester: WayTester, to_recover: [Kill]) {
  save_mishap = lab.attempt(trial => save_with(edit trial, asset, edit tester), asset.contents_at)
  tester.record(asset.need, tester.way.steps.size, save_mishap)

  // What a step does to names and permissions doesn't depend on the versions' lengths.
  for kill in to_recover.filter(kill => kill.history.lengthens()) {
    mishap =
      lab.attempt(trial => recover_with(edit trial, asset, edit tester, kill), asset.contents_at)
    tester.record(asset.need, kill.steps_done, mishap, kill.history)
  }
}

fn try_way(edit lab: Lab, way: Way, evidence: Evidence) -> Results {
  var tester = WayTester(way, evidence)
  last = way.steps.size

  var to_recover = kill_trials.try_usual_history(edit lab, edit tester)
  try_saving_twice(edit lab, edit tester)
  to_recover += kill_trials.try_other_histories(edit lab, edit tester)

  if lab.attempt(trial => race_writers(edit trial, edit tester)) is some(mishap) {
    tester.record(:one_writer, last, mishap)
  }

  for asset in Asset.all {
    if evidence.shows(asset.feature) { try_keeping(edit lab, asset, edit tester, to_recover) }
  }

  tester.results
}

// Tries each way once, if its features work so far. The rest are rejected anyway.
pub fn try_all(edit lab: Lab, edit evidence: Evidence, ways: [Way]) {
  for way in ways {
    if not evidence.checks.has(way) and way.features().all(feature => evidence.shows(feature)) {
      evidence.add(way, try_way(edit lab, way, evidence))
    }
  }
}
