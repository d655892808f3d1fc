// Which mode a copy gets.
import unix { Metadata }
import ./permissions { Acl, Permissions }

const set_user_id: u16 = 0o4000
const set_group_id: u16 = 0o2000

pub type Mode = Int where 0 <= it <= 0o7777

pub fn of(original: Metadata) -> Mode {
  Mode.of(original.mode) else panic("the system only gives a mode's low 12 bits")
}

// A copy belongs to whoever made it. If it kept a set-ID bit under a new owner or group, someone
// else's program would run with the copier's rights.
pub fn for_file(original: Metadata, made: Metadata) -> u16 {
  claim (result & 0o1777) == (u16(original.mode) & 0o1777)
  claim ((result & 0o4000) != 0) == ((original.mode & 0o4000) != 0 and made.user == original.user)
  claim ((result & 0o2000) != 0) == ((original.mode & 0o2000) != 0 and made.group == original.group)
  claim if made.user == original.user and made.group == original.group { result == original.mode }

  // No bit is ever added.
  claim (result & ~u16(original.mode)) == 0

  var kept = u16(of(original))
  if made.user != original.user { kept &= ~set_user_id }
  if made.group != original.group { kept &= ~set_group_id }
  kept
}

// Returns as much of the original's `mode` as is safe with the group and the ACL that the copy has.
pub fn narrow(mode: u16, original: Permissions, made: Permissions) -> u16 {
  spec has_same_group = made.metadata.group == original.metadata.group
  spec has_no_acls = original.acl is :absent and made.acl is :absent
  spec has_same_acl = original.acl is :present(_) and made.acl == original.acl

  // Nobody new gets in, whichever of the two groups they're in.
  claim every was_member: Bool {
    every is_member: Bool {
      if has_no_acls and (not has_same_group or is_member == was_member) {
        (rights(result, is_member) & ~rights(mode, was_member)) == 0
      }
    }
  }

  // An ACL gives nobody more than the mode's group bits, so with none of those it gives nothing.
  claim has_no_acls or (has_same_acl and has_same_group) or (result & 0o077) == 0

  // No bit is added, and no more are taken than have to be.
  claim (result & ~mode) == 0 and (result & ~0o077) == (mode & ~0o077)
  claim if has_same_group and (has_no_acls or has_same_acl) { result == mode }
  claim every is_member: Bool {
    if has_no_acls {
      (rights(mode, true) & rights(mode, false) & ~rights(result, is_member)) == 0
    }
  }

  owner_only = mode & ~0o077
  if original.acl is :unknown or made.acl != original.acl { return owner_only }
  if made.metadata.group == original.metadata.group { return mode }
  if original.acl is :present(_) { return owner_only }

  both = mode & (mode >> 3) & 0o007
  owner_only | (both << 3) | both
}

// The note names and counts what's in the copy's `folders`, so it may only be read by those who may
// list and enter them all. Returns the group, mode and ACL for that, with the rest of `written`.
pub fn for_note(folders: [Permissions], written: Metadata) -> Permissions {
  require folders.size > 0
  claim result.metadata.mode is 0o600 | 0o604 | 0o640 | 0o644
  claim if (every folder in folders { folder.metadata.mode == 0o755 and folder.acl is :absent }) {
    result.metadata.mode == 0o644 and result.acl is :absent
  }

  // Nobody learns from it what's in a folder that shuts them out, whichever groups they're in.
  claim every folder in folders {
    if folder.acl is :absent { reveals_nothing(result, folder) }
  }

  claim if (any folder in folders { folder.acl is :unknown }) { result.metadata.mode == 0o600 }

  closed = folders.filter(folder => not is_open_to_all(folder))
  group = (closed.first() else folders[0]).metadata.group
  acl = closed.first()?.acl else Acl.absent
  are_alike = closed.all(folder => folder.metadata.group == group and folder.acl == acl)
  var mode = 0o600
  if are_alike and closed.all(has_acl_fit_for_note) {
    if closed.all(admits_group) { mode += 0o040 }
    if closed.all(admits_others) { mode += 0o004 }
  }

  Permissions { metadata: Metadata { ..written, group, mode }, acl }
}

fn admits_group(folder: Permissions) -> Bool { (folder.metadata.mode & 0o050) == 0o050 }

fn admits_others(folder: Permissions) -> Bool { (folder.metadata.mode & 0o005) == 0o005 }

fn is_open_to_all(folder: Permissions) -> Bool {
  admits_group(folder) and admits_others(folder) and match folder.acl {
    :absent => true
    :present(acl) => permissions.rights_in(acl).all(given => (given & 0o5) == 0o5)
    :unknown => false
  }
}

// Whether a folder's ACL, if it were put on the note, would admit nobody whom the folder doesn't.
// Each entry has to allow both listing and entering, or neither. The mask has to allow both, since
// Linux ignores an ACL whose mask is empty.
fn has_acl_fit_for_note(folder: Permissions) -> Bool {
  match folder.acl {
    :absent => true
    :present(acl) =>
      admits_group(folder) and permissions.rights_in(acl).all(given => (given & 0o5) is 0 | 0o5)
    :unknown => false
  }
}

// Whether all who may read `note` may list and enter `folder`, which has no ACL.
spec fn reveals_nothing(note: Permissions, folder: Permissions) -> Bool {
  shows = note.metadata.mode
  allows = folder.metadata.mode
  (allows & 0o055) == 0o055
    or (shows & 0o077) == 0
    or (note.acl is :absent
      and note.metadata.group == folder.metadata.group
      and ((shows & 0o070) == 0 or (allows & 0o050) == 0o050)
      and ((shows & 0o007) == 0 or (allows & 0o005) == 0o005))
}

// What a mode with no ACL allows someone other than the owner, who is or isn't in the file's group.
spec fn rights(mode: u16, is_member: Bool) -> u16 {
  (if is_member { mode >> 3 } else { mode }) & 7
}
