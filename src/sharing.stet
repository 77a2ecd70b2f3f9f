// Who may write the show's file. A save needs the right to write the file, as well as its folder.
import file_details
import io
import system { OpenFile }

const set_group_id = 0o2000
const group_write = 0o020
const group_read_write = 0o060

// If the folder is set-group-ID and its group may write to it, lets that group read and write a
// file that has just been made there. Otherwise the file keeps what the umask gave it.
pub fn share_new_file(folder: io.Folder, file: OpenFile) {
  claim never uses files except [files.read, file_details.set_metadata]

  folder_mode = file_details.metadata_of(folder).mode
  if (folder_mode & set_group_id) == 0 or (folder_mode & group_write) == 0 { return }

  mode = file_details.metadata_of(file).mode
  if (mode & group_read_write) != group_read_write {
    file_details.set_metadata(file, mode: mode | group_read_write)
  }
}
