// The show's file, which can only be reached through the folder's lock. Each method borrows the
// value that owns the lock, and the fields are private, so the lock is held throughout every read
// and save. The kernel drops it however a process ends, so it's never left stale.
import file_changes { PendingFile, SaveOptions }
import io
import system { FsError, OpenFile }
import ./sharing

const file_name = "turns.json"

pub type LockedFile { folder: io.Folder, lock: io.Lock }

// Waits until nobody else has the folder.
pub fn LockedFile.of(take folder: io.Folder) -> LockedFile {
  claim if succeeds {
    any io.Folder.lock(locked, _, shared) returned lock {
      locked == result.folder and lock == result.lock and not shared
    }
  }

  lock = folder.lock()
  LockedFile { folder, lock }
}

pub fn LockedFile.read(self) -> List<u8> {
  claim never uses files except [io.Folder.read]
  claim if succeeds { io.Folder.read(@folder, file_name) returned result }

  @folder.read(file_name)
}

// Replaces the file whole.
pub fn LockedFile.save(self, bytes: [u8]) {
  claim never uses files except [io.Folder.save]
  claim if succeeds {
    io.Folder.save(@folder, file_name, bytes, durable: true) returned _
  }

  @folder.save(file_name, bytes)
}

// Fails with :exists if there's a file already. The file is shared before it gets its name, so no
// crash can leave a show that shuts the other painters out.
pub fn LockedFile.save_new(self, bytes: [u8]) {
  claim never uses files except [
    file_changes.with_uncommitted_file_in,
    sharing.share_new_file,
    OpenFile.write_at,
    PendingFile.commit,
  ]
  claim before file_changes.with_uncommitted_file_in(folder, name, options, _) {
    folder == @folder and name == file_name and options.overwrite is :nothing
  }

  claim OpenFile.write_at.calls.size <= 1 and sharing.share_new_file.calls.size <= 1
  claim if succeeds { PendingFile.commit returned _ }
  claim before PendingFile.commit(pending) {
    OpenFile.write_at(pending.file, 0, bytes) returned _
      and sharing.share_new_file(@folder, pending.file) returned _
  }

  options = SaveOptions { mode: 0o666, overwrite: :nothing }
  file_changes.with_uncommitted_file_in(@folder, file_name, options, pending => {
    {
      sharing.share_new_file(@folder, pending.file)
      pending.file.write_at(0, bytes)
    } catch FsError(reason) {
      fail @folder.error(file_name, reason)
    }

    pending.commit()
  })
}

pub fn LockedFile.sync(self) {
  claim never uses files except [io.Folder.sync]
  claim if succeeds { io.Folder.sync(@folder) returned _ }

  @folder.sync()
}
