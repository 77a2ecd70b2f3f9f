// Who may write the show's file. A save needs the right to write the file, as well as its folder.
import file_details
import io
import system { OpenFile }
import unix { FileControl, FileInfo }

const set_group_id = 0o2000
const group_write = 0o020
const group_read_write = 0o060

// If the folder is set-group-ID and its group may write to it, lets that group read and write a
// file that has just been made there. Otherwise the file keeps what the umask gave it.
pub fn share_new_file(folder: io.Folder, file: OpenFile) {
  claim never uses files except [files.read, file_details.set_metadata, FileControl.set_attribute]

  details = file_details.metadata_of(folder)
  if (details.mode & set_group_id) == 0 or (details.mode & group_write) == 0 { return }
  if acl_of(folder.handle) is some(acl) and not lets_group_write(acl, details.group) { return }

  if acl_of(file) is some(acl) {
    outcome = FileControl.set_attribute(file, acl_name, opened_to_group(acl))
    if outcome is :failed(reason) { fail reason }
  } else {
    mode = file_details.metadata_of(file).mode
    if (mode & group_read_write) != group_read_write {
      file_details.set_metadata(file, mode: mode | group_read_write)
    }
  }
}

// With an access control list, a mode's group bits aren't the group's own rights. They're a mask,
// which limits the group and everyone whom the list names. Linux keeps the list as a header and
// then entries, each of which has a 16-bit tag, 16 bits of rights and a 32-bit ID.
const acl_name = "system.posix_acl_access"
const header_size = 4
const entry_size = 8
const rights_at = 2
const id_at = 4
const named_user_tag = 0x02
const group_tag = 0x04
const named_group_tag = 0x08
const mask_tag = 0x10

fn acl_of(file: OpenFile) -> List<u8>? {
  match FileInfo.get_attribute(file, acl_name) {
    :ok(acl) => acl
    :failed(:missing | :unsupported) => none
    :failed(reason) => fail reason
  }
}

fn lets_group_write(acl: [u8], group: Int) -> Bool {
  acl[header_size..].chunks(entry_size).any(entry => {
    (entry[0] == group_tag or (entry[0] == named_group_tag and entry.le32(id_at) == group))
      and (entry[rights_at] & 0o2) != 0
  })
}

// The mask has to widen, so each entry that it held back is first cut down to it.
fn opened_to_group(take acl: List<u8>) -> List<u8> {
  mask = acl[header_size..].chunks(entry_size).first_where(entry => entry[0] == mask_tag)
  limit = if mask is some(entry) { entry[rights_at] } else { 0o7 }
  for at in header_size..acl.size by entry_size {
    tag = acl[at]
    if tag == named_user_tag or tag == named_group_tag or tag == group_tag {
      acl[at + rights_at] &= limit
    }

    if tag == group_tag or tag == mask_tag { acl[at + rights_at] |= 0o6 }
  }

  acl
}
