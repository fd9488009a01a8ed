import random
import ./compiler
import ./samples

test "the slots that are needed are just those found by asking about each at each place" (
  seed: u64,
) {
  set_time_limit(120s)
  var rng = random.new(seed)
  program = compiler.compile(samples.tangle(edit rng).join("\n"))
  slots = List.filled_by(program.slot_count, slot => u32(slot))
  places = List.filled_by(4, _ => Size(rng.below(program.code.size + 1)))
  needed = needed_at(program, slots, places)
  for place in places {
    expect needed[place] == slots.filter(slot => program.needs(slot, place))
  }
}
