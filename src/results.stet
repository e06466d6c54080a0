// Replaces the results in a folder, so that a run that's cut short never leaves a mix of two runs'
// files, or part of a file.
import cores
import io
import tasks
import ./report { Output }

pub fn path_of(folder: Path, output: Output) -> Path { "{folder}/{output.file_name}" }

// The folder's lock keeps two runs from using a draft at once.
fn draft_of(folder: Path, output: Output) -> Path { "{folder}/.{output.file_name}.unfinished" }

pub fn would_replace(folder: Path, mesh_file: io.Stat?) -> Bool {
  file = mesh_file else return false
  Output.all.any(
    output => leads_to(path_of(folder, output), file) or leads_to(draft_of(folder, output), file)
  )
}

fn leads_to(path: Path, file: io.Stat) -> Bool {
  io.stat(path) is some(found) and found.is_same_file(file)
}

// Gives `write` an empty file for each of `outputs`, and then saves what it wrote. Every old result
// is removed, even if it isn't one of those.
pub fn save<R: Owned>(
  folder: Path,
  outputs: [Output],
  write: fn([io.File]) -> R fails io.Error,
) -> R {
  // No draft becomes a result until all of them are written, and the old results are gone.
  claim before io.rename(_, _, _) { write_drafts returned _ and remove_results returned _ }
  claim if succeeds { io.rename never failed _ }

  io.make_folders(folder)
  _lock = io.lock("{folder}/")
  remove_drafts(folder)
  {
    (outcome, _) =
      tasks.all(() => write_drafts(folder, outputs, write), () => remove_results(folder))
    for output in outputs { io.rename(draft_of(folder, output), path_of(folder, output)) }
    outcome
  } catch e {
    remove_drafts(folder) catch _ {}  // The first failure is the one to report.
    fail e
  }
}

// Freeing a large file's space is slow, so another thread does it while the drafts are written.
// It goes on even if that fails, since a failed run mustn't leave old results that look like its
// own.
fn remove_results(folder: Path) {
  claim if succeeds { io.remove never failed _ }

  tasks.uncanceled(forever, () => cores.without_blocking(() => {
    for output in reverse Output.all { io.remove(path_of(folder, output)) }
  })) catch cores.Interrupted(_) {
    fail io.error(folder, :canceled)
  }
}

// A draft that comes back after a power cut does no harm, so this needn't be durable.
fn remove_drafts(folder: Path) {
  for output in Output.all { io.remove(draft_of(folder, output), durable: false) }
}

fn write_drafts<R: Owned>(
  folder: Path,
  outputs: [Output],
  write: fn([io.File]) -> R fails io.Error,
) -> R {
  claim if succeeds {
    finish_draft.calls.size == outputs.size and finish_draft never failed _
  }

  drafts = outputs.map(output => io.create_new(draft_of(folder, output), replacing: none))
  outcome = tasks.cancel_when(
    () => write(drafts),
    () => tasks.each_index(drafts.size, at => keep_syncing(drafts[at])),
  )

  for draft in take drafts { finish_draft(draft) }
  outcome
}

fn finish_draft(take draft: io.File) {
  claim if succeeds { io.File.sync returned _ and io.File.close returned _ }

  draft.sync()
  draft.close()
}

const min_sync_bytes = 1 << 22

// The disk does nothing until it's asked, so this keeps it busy while the rest is being worked out.
// A sync that fails makes the file's later writes and syncs fail too, which is how it's reported.
fn keep_syncing(draft: io.File) {
  var synced = 0
  while not tasks.is_canceled() {
    size = draft.size() catch _ { synced }
    if size - synced < min_sync_bytes {
      _ = tasks.sleep(1ms)
      continue
    }

    tasks.uncanceled(forever, () => draft.sync()) catch _ {}
    synced = size
  }
}
