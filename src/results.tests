import system { FakeDisk }

with Fs, Disk, FileInfo, FileControl = FakeDisk.new()

fn out_folder() -> OutputFolder { Destination.at("out").into_folder() }

fn path_of(output: Output) -> Path { "out/{output.file_name}" }

fn save_text(text: Str, wanted: [Output] = Output.all) {
  _ = out_folder().save(wanted, files => {
    for file in files.opened { file.add(text) }
    true
  })
}

fn expect_only_results(wanted: [Output] = Output.all) {
  expect io.list_names("out") == wanted.map(output => "{output.file_name}").sorted()
}

test "a power cut leaves one run's files, and all of them if defects.txt is there" {
  (earlier, later) = (outputs.of_run(each(false, true)), outputs.of_run(each(false, true)))
  save_text("old", earlier)
  changes = each(0..80)
  Disk.power_loss_after = changes
  var is_saved = true
  save_text("new", later) catch _ { is_saved = false }
  expect is_saved or changes < 79  // The cuts reach past the end of the save.
  Disk.restart(each(0..5))

  left = Output.all.filter(output => io.exists(path_of(output)))
  texts = left.map(output => io.read_text(path_of(output)))
  expect texts.all(text => text == "old") or texts.all(text => text == "new")
  if left.has(:defects) {
    expect left == if texts[0] == "old" { earlier } else { later }
  }

  if is_saved { expect texts == List.filled(later.size, "new") }

  // The next run clears away any drafts.
  save_text("next", earlier)
  expect_only_results(earlier)
}

test "a run that fails as it writes leaves nothing behind" {
  save_text("old")
  expect out_folder().save<Bool>(
    Output.all,
    files => fail files.get(:outer_obj).error(:full),
  ) fails io.Error { reason: :full, .. }

  expect io.list_names("out").is_empty()
}

test "a large draft is synced while it's being written, and the save fails if that sync does" {
  will_fail = each(false, true)
  var is_saved = true
  _ = out_folder().save(Output.all, files => {
    files.get(:outer_obj).add(List.filled(min_sync_bytes, 'x'))
    Disk.failing_syncs = Int(will_fail)
    _ = tasks.sleep(1s)
    expect Disk.failing_syncs == 0
    true
  }) catch _ {
    is_saved = false
    false
  }

  expect is_saved != will_fail
  if is_saved { expect_only_results() } else { expect io.list_names("out").is_empty() }
}

test "an old result that can't be removed is never joined by new ones" {
  save_text("old")
  stuck = each(Output.all)
  io.remove(path_of(stuck))
  io.make_folders("{path_of(stuck)}/inner")
  expect save_text("new") fails io.Error { .. }
  for output in Output.all {
    path = path_of(output)
    if output != stuck and io.exists(path) { expect io.read_text(path) == "old" }
  }
}
