// A log's folder, held open and locked for one command. Its name is looked up only once, so the
// command keeps to this log even if the name moves to another. A symbolic link in the file's
// place isn't followed, since the folder's lock wouldn't cover what it leads to.
import file_changes
import file_details
import io
import system

const file_name = "records.skip"

pub type LogFolder {
  pub readonly path: Path,
  folder: io.Folder,
  lock: io.Lock,    // It's on the folder, because a save puts a new file in the old one's place.
  found: io.Stat?,  // the log's file, as it was when the lock was taken
}

pub data HardLinked {}

pub HardLinked is Shown {
  fn text(self) -> LogLine {
    "the log can't be changed while its file has another name (a hard link)"
  }
}

// The name that the file of the log at this path has in errors and claims.
pub fn name_of_file(path: Path) -> Text {
  file: Path = "{path}/{file_name}"
  file.display()
}

pub fn lock_to_read(path: Path) -> LogFolder {
  claim never uses files except [files.read, io.Folder.lock]
  claim if succeeds { result.path == path }

  folder = io.Folder.open_to_read("{path}/")
  lock = folder.lock(shared: true)
  LogFolder { path, found: folder.stat(file_name), folder, lock }
}

pub fn lock_to_change(path: Path) -> LogFolder {
  claim never uses files except [files.read, io.Folder.open_to_edit, io.Folder.lock]
  claim if succeeds {
    result.path == path and any io.Folder.lock(_, _, shared) returned _ { not shared }
  }

  claim if succeeds {
    any io.Folder.stat(_, name) returned found { name == file_name and found == result.found }
  }

  folder = io.Folder.open_to_edit("{path}/")
  lock = folder.lock()
  log = LogFolder { path, found: folder.stat(file_name), folder, lock }
  log.refuse_hard_links()
  log
}

pub spec fn is_locked_to_change(folder: Path, log: LogFolder) -> Bool {
  log.path == folder and lock_to_change returned log
}

// A change in place would show by every name of the file, and a save by only this one. So it would
// depend on the name whether a change was kept.
pub fn LogFolder.refuse_hard_links(self) {
  if file_details.metadata_in(@folder, file_name) is some(file)
      and file.kind is :file
      and file.links > 1 {
    fail HardLinked {}
  }
}

pub fn LogFolder.has_file(self) -> Bool { @found is not none }

pub fn LogFolder.open(self) -> io.File { @locked(@folder.open(file_name), shared: true) }

pub fn LogFolder.open_to_write(self) -> io.File {
  @locked(@folder.open_to_write(file_name, create: false), shared: false)
}

// The file has a lock too, since it may be moved or linked into another folder during a command.
fn LogFolder.locked(self, take file: io.File, shared: Bool) -> io.File {
  file.lock(shared: shared)
  io.File.of(file.into_handle(), name_of_file(@path))
}

// Makes the file's name durable, in case a save was killed just after putting the file in place.
pub fn LogFolder.sync(self) { @folder.sync() }

// Atomically makes the log's file, or replaces it. Fails with :changed, having changed nothing, if
// that's no longer the file that was found, as when a backup has been moved into its place.
pub fn LogFolder.save(self, bytes: [u8]) {
  claim file_changes.PendingFile.commit.calls.size <= 1
  claim before file_changes.with_uncommitted_file_in(folder, name, _, _) {
    folder == @folder and name == file_name
  }

  claim before Disk.write_at(_, at, data) { at == 0 and data == bytes }
  claim before file_changes.PendingFile.commit(_) {
    Disk.write_at returned :done and last io.Folder.stat returned now and now == @found
  }

  claim if succeeds { file_changes.PendingFile.commit returned _ }

  options = file_changes.SaveOptions { mode: 0o666 }
  file_changes.with_uncommitted_file_in(@folder, file_name, options, draft => {
    if Disk.write_at(draft.file, 0, bytes) is :failed(reason) { fail @error(reason) }

    // The commit syncs too, but that would leave a long gap between the check and the swap.
    if Disk.sync(draft.file, false) is :failed(reason) { fail @error(reason) }
    if @folder.stat(file_name) != @found { fail @error(:changed) }
    draft.commit()
  })
}

fn LogFolder.error(self, reason: system.FsError) -> io.Error { @folder.error(file_name, reason) }
