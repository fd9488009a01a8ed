// Answers `Program.needs` for many slots at many places. Asking about each pair would take time in
// proportion to the cube of a formula's length.
import ./program { Address, Program }

// For each of the places, lists those of the slots that a run may read before it sets them again.
pub fn needed_at(program: Program, slots: [Address], places: [Size]) -> Map<Size, List<Address>> {
  end = program.code.size
  var readers = List.filled(program.slot_count, List<Size>())
  var ways_in = List.filled(end + 1, List<Size>())
  for figure in program.figures {
    if figure.home is :slot(slot) { readers[slot].push(end) }
  }

  for at, instruction in program.code {
    instruction.each_read(slot => readers[slot].push(at))
    (first, second) = instruction.onward(at)
    ways_in[first].push(at)
    if second != first { ways_in[second].push(at) }
  }

  // It goes back from each read to where the slot was set, which for most slots is a step or two.
  var needed = Map.of(places, place => (place, List<Address>()))
  var last_visitor = List<Address?>.filled(end + 1, none)
  for slot in slots {
    var pending = copy readers[slot]
    while pending.pop() is some(at) {
      decreases (last_visitor.count(visitor => visitor != slot), pending.size)

      if last_visitor[at] == slot { continue }
      last_visitor[at] = slot
      if edit needed.get(at) is some(list) { list.push(slot) }
      for from in ways_in[at] {
        if program.code[from].target() != slot { pending.push(from) }
      }
    }
  }

  needed
}
