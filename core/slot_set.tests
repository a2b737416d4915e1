type Position = Size where it < 6
type Step = add(Position) | retain_above(Position) | pop | sort | clear

test "a set of slots agrees with a plain Set, and lists each slot once" (steps: List<Step>) {
  var slots = SlotSet(6), plain = Set<Int>()
  for step in steps {
    match step {
      :add(at) => {
        slots.add(at)
        _ = plain.add(at)
      }
      :retain_above(low) => {
        known = List.filled_by(6, at => some(if at > low { u32(1) } else { 0 }))
        slots.retain_differing(known, [0; 6])
        plain.retain(at => at > low)
      }
      :pop => if slots.pop() is some(at) {
        expect plain.has(at)
        plain.retain(other => other != at)
      } else {
        expect plain.is_empty()
      }
      :sort => {
        slots.sort()
        expect slots.members.is_sorted()
      }
      :clear => {
        slots.clear()
        plain.clear()
      }
    }

    expect slots.members.map(at => Int(at)).sorted() == plain.keys().sorted()
    expect slots.is_member == List.filled_by(6, at => plain.has(at))
  }
}
