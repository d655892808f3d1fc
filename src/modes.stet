// Which mode a copy gets.

const set_user_id: u16 = 0o4000
const set_group_id: u16 = 0o2000

// A copy belongs to whoever made it. If it kept a set-ID bit under a new owner or group, someone
// else's program would run with the copier's rights.
pub fn for_file(mode: u16, has_same_user: Bool, has_same_group: Bool) -> u16 {
  claim (result & 0o1777) == (mode & 0o1777)
  claim if has_same_user and has_same_group { result == mode }

  // The copy never grants what the original didn't.
  claim (result & ~mode) == 0
  claim if not has_same_user { (result & 0o4000) == 0 }
  claim if not has_same_group { (result & 0o2000) == 0 }

  var kept = mode
  if not has_same_user { kept &= ~set_user_id }
  if not has_same_group { kept &= ~set_group_id }
  kept
}

expect for_file(0o6755, false, true) == 0o2755
expect for_file(0o6755, true, false) == 0o4755
