// A set of slots, whose calls take time by how many it has, and not by the size of the chip.
import ./bursts { is_rising }

pub type SlotSet {
  // Its slots, once each and in no order unless it was just sorted.
  pub readonly members: List<Size> = [],
  // This is indexed by slot.
  pub readonly is_member: List<Bool>,
}
  claim every at in @members { at < @is_member.size }
  claim every at in 0..@is_member.size {
    if @is_member[at] { is_among(at, @members) }
  }

// Returns an empty set, for a chip with this many slots.
pub fn SlotSet.new(slots: Size) -> SlotSet {
  claim result.is_member.size == slots

  SlotSet { is_member: List.filled(slots, false) }
}

pub fn SlotSet.is_empty(self) -> Bool { @members.is_empty() }

pub fn SlotSet.add(edit self, at: Size) {
  claim @is_member == (old @is_member).with_item_at(at, true)

  if @is_member[at] { return }
  @is_member[at] = true
  @members.push(at)
}

// Takes out any one slot, and returns it.
pub fn SlotSet.pop(edit self) -> Size? {
  claim if result is some(at) {
    at < @is_member.size
      and @is_member == (old @is_member).with_item_at(at, false)
      and @members.size < (old @members).size
  } else {
    @is_member == old @is_member and not @is_member.has(true)
  }

  at = try @members.pop()
  @is_member[at] = false
  at
}

pub fn SlotSet.clear(edit self) {
  claim @members.is_empty() and @is_member.size == (old @is_member).size

  for at in @members { @is_member[at] = false }
  @members.clear()
}

// Keeps only the slots in which the two lists of words differ.
pub fn SlotSet.retain_differing(edit self, known: [u32?], words: [u32]) {
  proved require known.size == @is_member.size and words.size == @is_member.size
  claim @is_member.size == (old @is_member).size
  claim every at in @members { known[at] != words[at] }
  claim every at in 0..@is_member.size {
    if (old @is_member)[at] and known[at] != words[at] { @is_member[at] }
  }

  if @is_empty() { return }
  var kept = 0
  for done in 0..@members.size {
    invariant every i in done..@members.size { @members[i] == (old @members)[i] }
    invariant every at in 0..@is_member.size {
      not @is_member[at] or is_among(at, @members[..kept]) or is_among(at, (old @members)[done..])
    }

    at = @members[done]
    if known[at] != words[at] {
      @members[kept] = at
      kept += 1
    } else {
      @is_member[at] = false
    }
  }

  @members.truncate(kept)
}

pub fn SlotSet.sort(edit self) {
  claim is_rising(@members) and @is_member == old @is_member
  claim every at in @members { is_among(at, old @members) }

  if @members.size > 1 { @members.sort() }
}

// Only claims use the rest.

pub spec fn is_among(at: Int, positions: [Size]) -> Bool {
  any position in positions { position == at }
}
