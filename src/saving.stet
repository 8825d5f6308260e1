// Saves of one name take turns. So the name has at most one unfinished file, its draft, and the
// next save removes a killed one's. `io.save` lets saves overlap, each with a draft of its own, and
// finding all of those would take access to the whole folder.
import file_changes
import file_details
import io
import system { Disk, OpenFile }
import tasks

const retry_pause = 20ms
const quiet_wait = 5s

pub fn save(path: Path, data: [u8]) {
  if not save_in_turn(path, add => add(data)) { io.save(path, data) }
}

pub fn save_with(path: Path, fill: fn(fn([u8]) fails io.Error) fails io.Error) {
  if not save_in_turn(path, fill) { io.save_with(path, fill) }
}

// Returns false, having done nothing, if there's no turn to be had: the path leads to a device,
// say, or another user left the draft. An ordinary save then succeeds, or says why it can't.
fn save_in_turn(path: Path, fill: fn(fn([u8]) fails io.Error) fails io.Error) -> Bool {
  target = file_details.resolve_link(path) catch io.Error { reason: :denied | :invalid, .. } {
    return false
  }

  // This is good for the one name alone, and has to stay open for as long as the draft is.
  folder = match Disk.open_to_change(:path(target)) {
    :ok(opened) => opened
    :failed(:denied) => return false
    :failed(reason) => fail io.error(target, reason)
  }

  draft = io.File.of(wait_for_draft(folder, target) else return false, "{target}")
  fill_and_publish(draft, fill) catch e {
    _ = Disk.unlink(draft.handle)
    _ = Disk.close(draft.handle)
    fail e
  }

  io.sync_parent(target)
  true
}

fn wait_for_draft(folder: OpenFile, target: Path) -> OpenFile? {
  name = try target.name()
  var waited = 0s
  loop {
    match Disk.draft_in_turn(folder, name.bytes, :writable, mode: 0o666) {
      :ok(draft) => return draft
      :failed(:busy) => {}
      :failed(:denied | :not_file) => return none
      :failed(reason) => fail io.error(target, reason)
    }

    if waited == quiet_wait { Log.line("moon: waiting for another save of {target}") }
    if tasks.sleep(retry_pause) is not :woke { fail io.error(target, :canceled) }
    waited += retry_pause
  }
}

fn fill_and_publish(draft: io.File, fill: fn(fn([u8]) fails io.Error) fails io.Error) {
  file_changes.write_from(draft, 0, (edit writer) => fill(bytes => writer.add(bytes)))
  draft.sync()
  match Disk.publish(draft.handle, even_if_canceled: false, stays_open: false) {
    :done => {}
    :failed(reason) => fail draft.error(reason)
    :canceled => fail draft.error(:canceled)
    :timed_out | :malformed => fail draft.error(:other)
  }
}
