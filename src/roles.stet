// Tracks every way in which a team could be given different roles, so that a flexible character
// never has to be tied to one.
must only panic explicitly

pub const max_roles = 8

pub type Role = Int where 0 <= it < max_roles

// A set of roles, in which role r is bit r.
pub type Roles = u8

// Has a bit for each of the 256 sets of roles. It's set if the team can fill exactly those roles,
// with one character in each. The set s is bit s % 64 of word s / 64.
pub type Assignments { words: [u64; 4] }

// For each of the first six roles, these are the bits of a word whose sets don't have that role.
// The last two roles choose the word.
const lacking: [u64; 6] = [
  0x5555_5555_5555_5555,
  0x3333_3333_3333_3333,
  0x0f0f_0f0f_0f0f_0f0f,
  0x00ff_00ff_00ff_00ff,
  0x0000_ffff_0000_ffff,
  0x0000_0000_ffff_ffff,
]

// A team with no characters fills the empty set of roles.
pub fn Assignments.new() -> Assignments {
  claim every filled in 0..256 { result.can_fill(filled) == (filled == 0) } by bits

  Assignments { words: [1, 0, 0, 0] }
}

// Returns the assignments once a character that can fill any of these roles has joined the team.
pub inline fn Assignments.joined_by(self, roles: Roles) -> Assignments {
  // The newcomer takes one of its roles, and the rest of the team fills the others.
  claim every filled in 0..256 {
    result.can_fill(filled) == any role in 0..8 {
      has_role(roles, role) and has_role(filled, role) and @can_fill(filled ^ (1 << role))
    }
  } by bits

  // Adding role r to a set adds 2^r to its number, so one shift does that for a whole word of sets.
  var words = [u64(0); 4]
  for role in 0..6 {
    movable = lacking[role] & ones_if_has(roles, role)
    for index in 0..4 { words[index] |= (@words[index] & movable) <<% (1 << role) }
  }

  words[1] |= @words[0] & ones_if_has(roles, 6)
  words[3] |= @words[2] & ones_if_has(roles, 6)
  words[2] |= @words[0] & ones_if_has(roles, 7)
  words[3] |= @words[1] & ones_if_has(roles, 7)
  Assignments { words }
}

// Returns the roles that some assignment leaves free. A character may join if it can fill one.
pub inline fn Assignments.open_roles(self) -> Roles {
  claim every role in 0..8 {
    has_role(result, role)
      == any filled in 0..256 { @can_fill(filled) and not has_role(filled, role) }
  } by bits

  merged = @words[0] | @words[1] | @words[2] | @words[3]
  var open = (u8((@words[0] | @words[2]) != 0) << 6) | (u8((@words[0] | @words[1]) != 0) << 7)
  for role in 0..6 { open |= u8(merged & lacking[role] != 0) << role }
  open
}

// Returns the roles in a set, in order.
pub fn list(roles: Roles) -> List<Int> {
  claim every role: Int {
    result.has(role) == (0 <= role < 8 and has_role(roles, role))
  }

  var listed = List<Int>()
  for role in 0..max_roles {
    if (roles >> role) & 1 == 1 { listed.push(role) }
  }

  listed
}

// Returns the set that has just the lowest of these roles, if there is one.
pub inline fn first(roles: Roles) -> Roles { roles & (0 -% roles) }

inline fn ones_if_has(roles: Roles, role: Role) -> u64 { 0 -% u64((roles >> role) & 1) }

pub spec fn Assignments.can_fill(self, roles: Int) -> Bool {
  0 <= roles < 256 and (@words[roles >> 6] >> (roles & 63)) & 1 == 1
}

pub spec fn has_role(roles: Int, role: Role) -> Bool { (roles >> role) & 1 == 1 }
