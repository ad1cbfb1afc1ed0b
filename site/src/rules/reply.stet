// The replies that the team sends to reporters, and the note that one was sent.
import json { Json }
import ./version { Version }

pub table Kind  | label: Str {
  please_update | "Please update"
  which_version | "Which version?"
  not_fixed     | "Not fixed"
}

pub data Reply { kind: Kind, fix: Version? = none } where (fix is none) == (kind == :not_fixed)
pub Reply is Json

// The address is folded as a person's identity is. A later marking has a higher `order`, anywhere
// on the board, so that two notes can be compared once their cards are merged.
pub data Sent { reply: Reply, address: Text, order: Int }
pub Sent is Json

pub fn Reply.is_same(self, other: Reply) -> Bool {
  claim result == (@kind == other.kind and is_one_fix(@fix, other.fix))

  if @kind != other.kind { return false }
  (some(own), some(theirs)) = (@fix, other.fix) else return true
  own.is_same_build(theirs)
}

// What the claims mean by naming the same fix, or none.
pub spec fn is_one_fix(a: Version?, b: Version?) -> Bool {
  (some(own), some(other)) = (a, b) else return a is none and b is none
  own.label == other.label and not own.is_before(other) and not other.is_before(own)
}
