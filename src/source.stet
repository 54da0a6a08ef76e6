// A message's bytes, and what may be wrong with them.

// What may be wrong with a message, or with a part of one. If several apply, it has the last. A
// part with any of them is listed as "damaged", and is only saved after asking.
pub type Damage =
  | intact
  // It begins at a quoted separator or has one in its body, which may be where a message really
  // begins. There's no warning, and a part of it that a boundary closes is intact.
  | open_ended
  // It may have been cut off at these places. It says so, and the parts there are in doubt.
  | cut(Cuts)
  // Any of its bytes may be missing or not its own. A forward says that it may have been cut off,
  // and all of its parts are in doubt too.
  | in_doubt
  // Its transfer encoding is broken or unknown, or that of a forward that it's in is. Besides being
  // in doubt, its text is shown under "some of this text is damaged".
  | broken_encoding

// Only a message that's read from the mailbox has cuts.
pub type PartDamage = Damage where it is not :cut(_)

// The first and the last place in a message where it may have been cut off. Each is between two
// bytes, and they're the same if there's only one.
pub data Cuts { first: Size, last: Size }

// A message as it was delivered.
pub data Source { bytes: List<u8>, damage: Damage = :intact }

// Returns what the message's damage means for its part at `start..end`.
pub fn Source.damage_to(self, start: Size, end: Size, is_whole_body: Bool) -> PartDamage {
  match @damage {
    :intact => :intact
    :open_ended => if is_whole_body { :open_ended } else { :intact }
    :cut(cuts) => if start <= cuts.last and cuts.first <= end { :in_doubt } else { :intact }
    :in_doubt => :in_doubt
    :broken_encoding => :broken_encoding
  }
}

pub fn at_least_in_doubt(damage: PartDamage) -> PartDamage {
  if damage is :broken_encoding { damage } else { :in_doubt }
}
