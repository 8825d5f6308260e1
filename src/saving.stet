// Saves of one name take turns. So the name has at most one unfinished file, its draft, and the
// next save removes a killed one's. `io.save` lets saves overlap, each with a draft of its own, and
// finding all of those would take access to the whole folder.
import file_changes
import file_details
import io
import system { Disk, OpenFile }
import tasks
import ./report { Picture }

const retry_pause = 20ms
const quiet_wait = 5s

pub fn save(picture: Picture, path: Path) {
  target = file_details.resolve_link(path) catch io.Error { reason: :denied | :invalid, .. } {
    return save_without_turn(picture, path)
  }

  // This is good for the one name alone, and has to stay open for as long as the draft is.
  folder = match Disk.open_to_change(:path(target)) {
    :ok(opened) => opened
    :failed(:denied) => return save_without_turn(picture, path)
    :failed(reason) => fail io.error(target, reason)
  }

  handle = wait_for_draft(folder, target) else return save_without_turn(picture, path)
  draft = io.File.of(handle, "{target}")
  {
    file_changes.write_from(draft, 0, (edit file) => write(picture, path, bytes => file.add(bytes)))
    publish(draft)
  } catch e {
    _ = Disk.unlink(draft.handle)
    _ = Disk.close(draft.handle)
    fail e
  }

  io.sync_parent(target)
}

// Sometimes there's no turn to be had: the path leads to a device, say, or another user left the
// draft. An ordinary save then succeeds, or says why it can't. Only `io.save` writes to a device.
fn save_without_turn(picture: Picture, path: Path) {
  match picture {
    :svg(document) => io.save(path, document)
    :ppm(_) => io.save_with(path, add => write(picture, path, add))
  }
}

// Returns none if there's no turn to be had.
fn wait_for_draft(folder: OpenFile, target: Path) -> OpenFile? {
  name = try target.name()
  var waited = 0s
  loop {
    match Disk.draft_in_turn(folder, name.bytes, :writable, mode: 0o666) {
      :ok(draft) => return draft
      :failed(:busy) => {}
      :failed(:denied | :not_file) => return none
      :failed(reason) => fail io.error(target, reason)
    }

    if waited == quiet_wait { Log.line("moon: waiting for another save of {target}") }
    if tasks.sleep(retry_pause) is not :woke { fail io.error(target, :canceled) }
    waited += retry_pause
  }
}

// A signal is only noticed at a wait. A PPM can take minutes to draw and write, with no wait of its
// own, so it yields before each piece. An SVG is one piece, and soon reaches the wait for its sync.
fn write(picture: Picture, path: Path, add: fn([u8]) fails io.Error) {
  match picture {
    :svg(document) => add(document)
    :ppm(report) => report.write_ppm(pixels => {
      if not tasks.yield_now() { fail io.error(path, :canceled) }
      add(pixels)
    })
  }
}

fn publish(draft: io.File) {
  draft.sync()
  match Disk.publish(draft.handle, even_if_canceled: false, stays_open: false) {
    :done => {}
    :failed(reason) => fail draft.error(reason)
    :canceled => fail draft.error(:canceled)
    :timed_out | :malformed => fail draft.error(:other)
  }
}
