// A log's folder, held open and locked for one command. Its name is looked up only once, so the
// command keeps to this log even if the name moves to another.
import file_changes
import io
import system

const file_name = "records.skip"

pub type LogFolder {
  pub readonly path: Path,
  folder: io.Folder,
  lock: io.Lock,    // It's on the folder, because a save puts a new file in the old one's place.
  found: io.Stat?,  // the log's file, as it was when the lock was taken
}

// The name that the file of the log at this path has in errors and claims.
pub fn name_of_file(path: Path) -> Text {
  file: Path = "{path}/{file_name}"
  file.display()
}

pub fn lock_to_read(path: Path) -> LogFolder {
  claim never uses files except [files.read, io.Folder.lock]
  claim if succeeds { result.path == path }

  folder = io.Folder.open_to_read("{path}/")
  lock = folder.lock(shared: true)
  LogFolder { path, found: folder.stat(file_name), folder, lock }
}

pub fn lock_to_change(path: Path) -> LogFolder {
  claim never uses files except [files.read, io.Folder.open_to_edit, io.Folder.lock]
  claim if succeeds {
    result.path == path and any io.Folder.lock(_, _, shared) returned _ { not shared }
  }

  folder = io.Folder.open_to_edit("{path}/")
  lock = folder.lock()
  LogFolder { path, found: folder.stat(file_name), folder, lock }
}

pub fn LogFolder.has_file(self) -> Bool { @found is not none }

pub fn LogFolder.open(self) -> io.File { @named(@folder.open(file_name)) }

pub fn LogFolder.open_to_write(self) -> io.File {
  @named(@folder.open_to_write(file_name, create: false))
}

fn LogFolder.named(self, take file: io.File) -> io.File {
  io.File.of(file.into_handle(), name_of_file(@path))
}

// Makes the file's name durable, in case an earlier save was killed just after its rename.
pub fn LogFolder.sync(self) { @folder.sync() }

// Atomically makes the log's file, or replaces it. Fails with :changed, having changed nothing, if
// that's no longer the file that was found, as when a backup has been moved into its place.
pub fn LogFolder.save(self, bytes: [u8]) {
  claim before Disk.write_at(_, at, data) { at == 0 and data == bytes }
  claim before file_changes.PendingFile.commit(_) { Disk.write_at returned :done }
  claim if succeeds { file_changes.PendingFile.commit returned _ }

  options = file_changes.SaveOptions { mode: 0o666 }
  file_changes.with_uncommitted_file_in(@folder, file_name, options, draft => {
    if Disk.write_at(draft.file, 0, bytes) is :failed(reason) { fail @error(reason) }

    // The commit syncs too, but that would leave a long gap between the check and the rename.
    if Disk.sync(draft.file, false) is :failed(reason) { fail @error(reason) }
    if @folder.stat(file_name) != @found { fail @error(:changed) }
    draft.commit()
  })
}

fn LogFolder.error(self, reason: system.FsError) -> io.Error { @folder.error(file_name, reason) }
