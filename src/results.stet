// Replaces the results in a folder, so that a run that's cut short never leaves a mix of two runs'
// files, or part of a file.
import cores
import io
import tasks
import ./input { Origin }
import ./outputs { Files, Output }

// The output folder's path, and what had that name when the run began.
pub type Destination { path: Path, found: Found }

type Found = open(io.Folder) | missing | unusable(io.Error)

// This changes nothing and doesn't fail, so that it can come before the mesh is read.
pub fn Destination.at(path: Path) -> Destination {
  found = {
    folder = io.Folder.open_to_edit(path)
    io.sync_parent(path)  // Whoever made it may not have.
    Found.open(folder)
  } catch e {
    if e.reason is :missing { :missing } else { :unusable(e) }
  }

  Destination { path, found }
}

// Results are only saved through the handle, since the folder may be moved and its name given to
// another run's. The path is just for following links, which the handle won't do.
pub type OutputFolder { handle: io.Folder, path: Path }

// Makes the folder if it was missing.
pub fn Destination.into_folder(take self) -> OutputFolder {
  handle = match take @found {
    :open(folder) => folder
    :missing => io.Folder.open_or_create(@path)
    :unusable(e) => fail e
  }

  OutputFolder { handle, path: @path }
}

// The hidden name that a result has until it's saved.
fn draft_of(output: Output) -> Text { ".{output.file_name}.unfinished" }

// Whether the mesh has the name of any result or draft.
pub fn OutputFolder.would_replace(self, mesh: Origin) -> Bool {
  names = Output.all.map(output => "{output.file_name}") + Output.all.map(draft_of)
  match mesh {
    :file(file) => names.any(name => @leads_to(name, file))
    :stdin_stream => names.any(name => @may_be_stdin(name))
  }
}

fn OutputFolder.leads_to(self, name: Str, file: io.Stat) -> Bool {
  entry = @handle.stat(name) else return false
  target = if entry.kind == :link { io.stat("{@path}/{name}") } else { entry }
  target is some(found) and found.is_same_file(file)
}

// After `<> file`, the runtime won't say which file standard input is. But that one is open for
// writing, and it holds a mesh, which no result does.
fn OutputFolder.may_be_stdin(self, name: Str) -> Bool {
  {
    if @handle.stat(name)?.kind != :file { return false }

    // Where the system can't say, as on a network disk, it's safer to refuse than to lose a mesh.
    may_have_writer = @handle.is_open_for_writing(name) else true
    may_have_writer and input.holds_mesh(@handle.open(name))
  } catch io.Error { reason: :missing | :denied, .. } {
    false  // Another run has just removed it, or this user couldn't have opened it.
  }
}

// Gives `write` an empty file for each of `wanted`, and then saves what it wrote. Every old result
// is removed, even if it isn't one of those.
pub fn OutputFolder.save<R: Owned>(
  self,
  wanted: [Output],
  write: fn(Files) -> R fails io.Error,
) -> R {
  // No draft becomes a result until all of them are written, and the old results are gone.
  claim before io.Folder.rename(_, _, _, _, _) {
    write_drafts returned _ and remove_results returned _
  }

  claim if succeeds { io.Folder.rename never failed _ }

  folder = @handle

  // Every run's drafts have the same names, so runs into one folder have to take turns.
  _lock = folder.lock()
  remove_drafts(folder)
  {
    (outcome, _) =
      tasks.all(() => write_drafts(folder, wanted, write), () => remove_results(folder))
    for output in wanted { folder.rename(draft_of(output), output.file_name) }
    outcome
  } catch e {
    remove_drafts(folder) catch _ {}  // The first failure is the one to report.
    fail e
  }
}

// Freeing a large file's space is slow, so another thread does it while the drafts are written.
// It goes on even if that fails, since a failed run mustn't leave old results that look like its
// own.
fn remove_results(folder: io.Folder) {
  claim if succeeds { io.Folder.remove never failed _ }

  tasks.uncanceled(forever, () => cores.without_blocking(() => {
    for output in reverse Output.all { folder.remove(output.file_name) }
  })) catch cores.Interrupted(_) {
    fail folder.error("", :canceled)
  }
}

// A draft that comes back after a power cut does no harm, so this needn't be durable.
fn remove_drafts(folder: io.Folder) {
  for output in Output.all { folder.remove(draft_of(output), durable: false) }
}

fn write_drafts<R: Owned>(
  folder: io.Folder,
  wanted: [Output],
  write: fn(Files) -> R fails io.Error,
) -> R {
  claim if succeeds {
    finish_draft.calls.size == wanted.size and finish_draft never failed _
  }

  drafts = wanted.map(output => folder.create_new(draft_of(output), replacing: none))
  outcome = tasks.cancel_when(
    () => write(Files { wanted, opened: drafts }),
    () => tasks.each_index(drafts.size, at => keep_syncing(drafts[at])),
  )

  for draft in take drafts { finish_draft(draft) }
  outcome
}

fn finish_draft(take draft: io.File) {
  claim if succeeds { io.File.sync returned _ and io.File.close returned _ }

  draft.sync()
  draft.close()
}

const min_sync_bytes = 1 << 22

// The disk does nothing until it's asked, so this keeps it busy while the rest is being worked out.
// A sync that fails makes the file's later writes and syncs fail too, which is how it's reported.
fn keep_syncing(draft: io.File) {
  var synced = 0
  while not tasks.is_canceled() {
    size = draft.size() catch _ { synced }
    if size - synced < min_sync_bytes {
      _ = tasks.sleep(1ms)
      continue
    }

    tasks.uncanceled(forever, () => draft.sync()) catch _ {}
    synced = size
  }
}
