// The show's file, which can only be reached through the folder's lock. Each method borrows the
// value that owns the lock, and the fields are private, so the lock is held throughout every read
// and save. The kernel drops it however a process ends, so it's never left stale.
import io

const file_name = "turns.json"

pub type LockedFile { folder: io.Folder, lock: io.Lock }

// Waits until nobody else has the folder.
pub fn LockedFile.of(take folder: io.Folder) -> LockedFile {
  claim if succeeds {
    any io.Folder.lock(locked, _, shared) returned lock {
      locked == result.folder and lock == result.lock and not shared
    }
  }

  lock = folder.lock()
  LockedFile { folder, lock }
}

pub fn LockedFile.read(self) -> List<u8> {
  claim never uses files except [io.Folder.read]
  claim if succeeds { io.Folder.read(@folder, file_name) returned result }

  @folder.read(file_name)
}

// Replaces the file whole.
pub fn LockedFile.save(self, bytes: [u8]) {
  claim never uses files except [io.Folder.save]
  claim if succeeds {
    io.Folder.save(@folder, file_name, bytes, durable: true) returned _
  }

  @folder.save(file_name, bytes)
}

// Fails with :exists if there's a file already.
pub fn LockedFile.save_new(self, bytes: [u8]) {
  claim never uses files except [io.Folder.save_new]
  claim if succeeds {
    io.Folder.save_new(@folder, file_name, bytes, durable: true) returned _
  }

  @folder.save_new(file_name, bytes)
}

pub fn LockedFile.sync(self) {
  claim never uses files except [io.Folder.sync]
  claim if succeeds { io.Folder.sync(@folder) returned _ }

  @folder.sync()
}
