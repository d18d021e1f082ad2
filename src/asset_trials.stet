// The trials of what a document has apart from its contents: its permissions and its links.
import file_details
import ./histories { Kill }
import ./names { Role }
import ./needs { Need }
import ./samples { Version }
import ./trial { Lab, Trial, mishap_in }
import ./way_tester { WayTester }

// The writers' new files start as 0o600, so this can only come from the old document.
const unusual_mode = 0o640

// An asset's trials start with the document's contents at `contents_at`.
table Asset     | need: Need            | contents_at: Role {
  permissions   | :keeps_permissions    | :document
  hard_link     | :keeps_hard_links     | :document
  symbolic_link | :keeps_symbolic_links | :other_name
}

fn give_asset(edit trial: Trial, asset: Asset) {
  (document, other) = (trial.name(:document), trial.name(:other_name))
  match asset {
    :permissions => trial.set_mode(unusual_mode)
    :hard_link => trial.set_up("give the document another name, by a hard link", folder => {
      file_details.make_hard_link_in(folder, document, other)
    })
    // The trial starts with it moved, since the folder may refuse renames.
    :symbolic_link => {
      trial.note("move the document to another name")
      trial.make_symlink(:document, to: :other_name)
    }
  }
}

fn confirm_permissions(trial: Trial) {
  if trial.check_mode(unusual_mode) is some(mishap) { fail mishap }
}

fn confirm_symbolic_link(trial: Trial) {
  if trial.folder().stat(trial.name(:document))?.kind is not some(:link) {
    fail trial.ending_in("reader: finds that the link is gone")
  }
}

// Not every share gives a file's names one inode number, so this looks for the link's effect.
fn confirm_hard_link(edit trial: Trial) {
  // A name that has been parted from the document mustn't pass by having this version already.
  has_short = trial.check(:other_name, [:whole(:short)]) is none
  version = if has_short { Version.long } else { Version.short }
  document = trial.name(:document)
  trial.set_up("write {version.title} in the document", folder => {
    file = folder.open_to_write(document, durable: false)
    file.resize(0)
    file.write_at(0, version.bytes())
    file.close()
  })

  trial.confirm(:other_name, :whole(version))
}

fn save_with(edit trial: Trial, asset: Asset, edit tester: WayTester) {
  give_asset(edit trial, asset)
  match asset {
    :permissions => _ = tester.save(edit trial, :first_writer, saved => confirm_permissions(saved))
    :hard_link => {
      has_recovered = tester.save(
        edit trial,
        :first_writer,
        saved => saved.confirm_saved(:other_name, :first_writer),
      )

      // If a recovery parts the two names, it only shows in the next save.
      if has_recovered { tester.save_to(edit trial, :second_writer, :other_name) }
    }
    :symbolic_link => _ = tester.save(edit trial, :first_writer, saved => {
      saved.confirm_saved(:other_name, :first_writer)
      confirm_symbolic_link(saved)
    })
  }
}

fn recover_with(edit trial: Trial, asset: Asset, edit tester: WayTester, kill: Kill) {
  give_asset(edit trial, asset)
  tester.save_until_killed(edit trial, kill, asset.contents_at)

  // A lock that the report doesn't tell a recovery to take can't be trusted to hold it back. One
  // that doesn't finish counts against the needs that are about kills.
  if mishap_in(() => tester.recover_holding(edit trial, tester.way.covering_lock())) is not none {
    return
  }

  trial.release(:second_writer)
  match asset {
    :permissions => confirm_permissions(trial)
    :hard_link => confirm_hard_link(edit trial)
    :symbolic_link => confirm_symbolic_link(trial)
  }
}

// A finished save has to leave the document this, and so does each recovery that finishes.
fn try_keeping(edit lab: Lab, asset: Asset, edit tester: WayTester, to_recover: [Kill]) {
  save_mishap = lab.attempt(trial => save_with(edit trial, asset, edit tester), asset.contents_at)
  tester.record(asset.need, tester.way.steps.size, save_mishap)

  // What a step does to names and permissions doesn't depend on the versions' lengths.
  for kill in to_recover.filter(kill => kill.history.lengthens()) {
    mishap =
      lab.attempt(trial => recover_with(edit trial, asset, edit tester, kill), asset.contents_at)
    tester.record_kill(kill, [(asset.need, mishap)])
  }
}

// `to_recover` has the kills that left the way's recovery something to do.
pub fn try_each_asset(edit lab: Lab, edit tester: WayTester, to_recover: [Kill]) {
  for asset in Asset.all {
    // A document can't be given what the folder doesn't support.
    if asset.need.feature is some(feature) and not tester.working.has(feature) { continue }
    try_keeping(edit lab, asset, edit tester, to_recover)
  }
}
