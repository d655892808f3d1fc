// Reads and sets the group and the POSIX ACL, which decide whom a mode lets in.
import file_details
import io
import system { OpenFile }
import unix { FileControl, FileInfo, Metadata }

// Linux keeps each ACL in an extended attribute, and removes one that's set to nothing.
const access_acl = "system.posix_acl_access"
const default_acl = "system.posix_acl_default"

const sticky = 0o1000

type GroupId = Int where 0 <= it < 0xffff_ffff

pub type Acl = absent | present(List<u8>) | unknown

pub data Permissions { metadata: Metadata, acl: Acl }

pub fn acl_of(file: OpenFile) -> Acl {
  match FileInfo.get_attribute(file, access_acl) {
    :ok(bytes) => :present(bytes)
    :failed(:missing | :unsupported) => :absent
    :failed(_) => :unknown
  }
}

// The rights in each entry of an ACL. After a version of 4 bytes, each has 2 for its tag, 2 for its
// rights and 4 for its user or group.
pub fn rights_in(acl: [u8]) -> List<u8> {
  var rights = List<u8>()
  for at in 6..acl.size by 8 { rights.push(acl[at]) }
  rights
}

// Stops a new folder from handing down the ACL that it inherited. If that fails, `pass_on` still
// finds the ACL on each thing that it's handed to.
pub fn remove_default_acl(folder: io.Folder) {
  _ = FileControl.set_attribute(folder.handle, default_acl, [])
}

// Tries to give `made` the original's group and ACL, and returns what it then has. Disks refuse in
// many ways, and some only pretend to agree, so this goes by looking and not by their answers.
pub fn pass_on(original: Permissions, made: OpenFile) -> Permissions {
  // An ACL takes effect at once, so it mustn't go to another group, or come before a sticky bit.
  claim before FileControl.set_attribute(_, _, bytes) {
    bytes.is_empty()
      or (last file_details.metadata_of returned now and now.group == original.metadata.group)
  }

  claim before FileControl.set_attribute(_, _, bytes) {
    bytes.is_empty()
      or (original.metadata.mode & 0o1000) == 0
      or any file_details.set_metadata(_, _, mode, _, _, _, _) returned _ { mode == 0o1700 }
  }

  var metadata = file_details.metadata_of(made)
  if metadata.group != original.metadata.group {
    group = GroupId.of(original.metadata.group) else panic("the system only gives valid groups")
    file_details.set_metadata(made, group: group) catch _ {}
    metadata = file_details.metadata_of(made)
  }

  if metadata.group == original.metadata.group and original.acl is :present(bytes) {
    if (original.metadata.mode & sticky) != 0 {
      file_details.set_metadata(made, mode: sticky | 0o700)
    }

    _ = FileControl.set_attribute(made, access_acl, bytes)
  } else if acl_of(made) is :absent {
    return Permissions { metadata, acl: :absent }
  } else {
    _ = FileControl.set_attribute(made, access_acl, [])
  }

  Permissions { metadata, acl: acl_of(made) }
}
