// Which mode a copy gets.
import unix { Metadata }

const set_user_id: u16 = 0o4000
const set_group_id: u16 = 0o2000

pub type Mode = Int where 0 <= it <= 0o7777

pub fn of(original: Metadata) -> Mode {
  Mode.of(original.mode) else panic("the system only gives a mode's low 12 bits")
}

// A copy belongs to whoever made it. If it kept a set-ID bit under a new owner or group, someone
// else's program would run with the copier's rights.
pub fn for_file(original: Metadata, made: Metadata) -> u16 {
  claim (result & 0o1777) == (u16(original.mode) & 0o1777)
  claim ((result & 0o4000) != 0) == ((original.mode & 0o4000) != 0 and made.user == original.user)
  claim ((result & 0o2000) != 0) == ((original.mode & 0o2000) != 0 and made.group == original.group)
  claim if made.user == original.user and made.group == original.group { result == original.mode }

  // Nobody new gets in, whichever of the two groups they're in.
  claim every was_member: Bool {
    every is_member: Bool {
      if made.group != original.group or is_member == was_member {
        (rights(result, is_member) & ~rights(u16(original.mode), was_member)) == 0
      }
    }
  }

  // No bit is ever added.
  claim (result & ~u16(original.mode)) == 0

  var kept = u16(of(original))
  if made.user != original.user { kept &= ~set_user_id }
  if made.group != original.group { kept &= ~set_group_id }
  kept
}

// What a mode with no ACL allows someone other than the owner, who is or isn't in the file's group.
spec fn rights(mode: u16, is_member: Bool) -> u16 {
  (if is_member { mode >> 3 } else { mode }) & 7
}
