// A set of slots, whose calls take time by how many it has, and not by the size of the chip.
import ./bursts { is_rising }

pub type SlotSet {
  // Its slots, once each and in no order unless it was just sorted.
  pub readonly members: List<Size> = [],
  // This is indexed by slot.
  pub readonly is_member: List<Bool>,
}
  claim every at in @members { at < @is_member.size }
  claim every at in 0..@is_member.size {
    if @is_member[at] { is_among(at, @members) }
  }

// Returns an empty set, for a chip with this many slots.
pub fn SlotSet.new(slots: Size) -> SlotSet {
  claim result.is_member.size == slots

  SlotSet { is_member: List.filled(slots, false) }
}

pub fn SlotSet.is_empty(self) -> Bool { @members.is_empty() }

pub fn SlotSet.add(edit self, at: Size) {
  claim @is_member == (old @is_member).with_item_at(at, true)

  if @is_member[at] { return }
  @is_member[at] = true
  @members.push(at)
}

pub fn SlotSet.clear(edit self) {
  claim @members.is_empty() and @is_member.size == (old @is_member).size

  for at in @members { @is_member[at] = false }
  @members.clear()
}

pub fn SlotSet.retain(edit self, keep: pure fn(Size) -> Bool) {
  claim @is_member.size == (old @is_member).size
  claim every at in @members { keep(at) }
  claim every at in 0..@is_member.size {
    if (old @is_member)[at] and keep(at) { @is_member[at] }
  }

  for done, at in @members {
    invariant every i in 0..@is_member.size {
      @is_member[i] == if is_among(i, @members[..done]) { keep(i) } else { (old @is_member)[i] }
    }

    @is_member[at] = keep(at)
  }

  @members.retain(at => @is_member[at])
}

pub fn SlotSet.sort(edit self) {
  claim is_rising(@members) and @is_member == old @is_member
  claim every at in @members { is_among(at, old @members) }

  @members.sort()
}

// Only claims use the rest.

pub spec fn is_among(at: Int, positions: [Size]) -> Bool {
  any position in positions { position == at }
}
