// Keeps a useful move from being crowded out of the beam.
//
// A move costs more at first than a shift or a wide code, and only pays over the letters after it.
// So it's the first path that a beam of the cheapest would drop, and a whole run of letters would
// then cost double. Three rescues prevent that, and for each character they come in this order:
//
// 1. squeeze_in lets the move in. While the beam is being filled, it gives the last place to a path
//    whose window suits the coming characters best.
// 2. thin_out makes room for it to stay until it has paid. Now and then, it drops the paths that
//    only differ in windows that the text has left behind.
// 3. keep_plain_path puts it back if it was lost anyway, or never offered. It sees that some path
//    is as good as coding the current alphabet in a byte a letter, and staying put for symbols.
//
// The first two guess from the next few characters, so enough symbols between two letters defeat
// them. The third only looks behind, so the price of a letter (rule 6 in NOTES.md) rests on it.
// That's why it comes last, and may take the place that squeeze_in has just given out: a guess
// yields to it.

part of planner

// A full beam is thinned out at most once in this many characters, since that takes longer than
// searching one.
const thinning_interval = 8

// Thinning ignores a window that holds none of this many characters. Looking further would keep
// ties for the sake of a distant one.
const thinning_horizon = 16

// What the rescues remember from one searched character to the next.
type Rescuer { next_thinning: Int = 0, alphabet: Alphabet? = none }

// Runs the rescues that follow a character, on the beam that `before` has become.
inline fn Rescuer.rescue(
  edit self,
  edit beam: Beam,
  before: Beam,
  index: Size,
  char: Char,
  later: [Char],
) {
  proved require beam.size > 0, before.size > 0
  proved require before.costs_at_most(cost_ceiling), beam.costs_at_most(cost_ceiling)

  claim never panics
  claim beam.size > 0
  claim every path in beam.live() {
    (old beam).live().has(path) or any parent in before.live() { path.follows(parent, char) }
  }

  if beam.size == beam_width and index >= @next_thinning {
    beam.thin_out(later.first_items(thinning_horizon))
    @next_thinning = index + thinning_interval
  }

  // The alphabet misses the characters that count_settled skips, so it may be an older one. That's
  // safe, since it only picks a path to keep, and it doesn't raise the price of each letter. A
  // letter is skipped while every path already codes it in a byte, and once some path doesn't, it's
  // searched and seen here. In a wide mode, what's skipped is of a large script or just before one,
  // which would end the alphabet anyway.
  @alphabet = alphabet_after(@alphabet, char)
  if @alphabet is some(letters) { beam.keep_plain_path(before, char, letters) }
}

// Offers a path to a full beam. Of all of them, the costliest is left out, unless its window suits
// the coming characters better than any other's. Then the next costliest is.
fn Beam.squeeze_in(edit self, path: Path, outlook: Outlook) {
  require @size == beam_width

  claim @size == beam_width
  claim every other in @live() { other == path or (old self).live().has(other) }

  var costliest = path
  if path.cost < @paths[beam_width - 1].cost {
    costliest = @paths[beam_width - 1]
    @force_in(path)
  }

  served = outlook.count_served(costliest.state)
  if @paths.all(other => outlook.count_served(other.state) < served) {
    @paths[beam_width - 1] = costliest
  }
}

// Drops each path that another can stand in for. Paths that only differ in windows that the text
// has left behind stay tied for good, and would leave no room for a move that takes a while to pay.
fn Beam.thin_out(edit self, coming: [Char]) {
  require @size > 0

  claim never panics
  claim @size > 0
  claim every other in @live() { (old self).live().has(other) }

  var kept = 1
  for i in 1..@size {
    invariant every other in @live() { (old self).live().has(other) }

    path = @paths[i]
    var is_needed = [false; slot_count]
    for slot in 0..slot_count {
      is_needed[slot] = coming.any(char => path.state.holds(u8(slot), Int(char)))
    }

    if not @paths[..kept].any(other => other.can_stand_in_for(path, is_needed)) {
      @paths[kept] = path
      kept += 1
    }
  }

  @size = kept
}

// Like is_as_good_as, but only counts those of the other's windows that are needed soon.
fn Path.can_stand_in_for(self, other: Path, is_needed: [Bool; slot_count]) -> Bool {
  has_mode = match other.state.mode {
    :wide(range) => @state.mode == :wide(range)
    :narrow(slot) => not is_needed[slot]
      or (@state.mode is :narrow(own) and @state.start(own) == other.state.start(slot))
  }

  if @cost + Int(not has_mode) > other.cost { return false }
  for slot in 0..slot_count {
    if is_needed[slot] and not @state.has_window(other.state.start(u8(slot))) { return false }
  }

  true
}

// Adds the plain way to code a character, from the path that was best placed for the alphabet,
// unless some path is now as well placed. Between two letters, moves for the symbols can crowd that
// one out, and the outlook offers no move for a letter if the next is too far off.
fn Beam.keep_plain_path(edit self, before: Beam, char: Char, letters: Alphabet) {
  proved require @size > 0, before.size > 0
  proved require before.costs_at_most(cost_ceiling), @costs_at_most(cost_ceiling)

  claim never panics
  claim @size > 0
  claim every path in @live() {
    (old self).live().has(path) or any parent in before.live() { path.follows(parent, char) }
  }

  // The cheapest path can't be beaten if it has no fee to pay.
  if letters.is_mode_of(@paths[0].state) { return }

  parent = before.paths[..before.size].min_by(path => path.cost_to_enter(letters))
    else panic("a beam always has a path")
  plain = parent.then(char, letters.action_for(parent.state, char))
  cost = plain.cost_to_enter(letters)
  if @paths[..@size].any(path => path.cost_to_enter(letters) <= cost) { return }

  // In a full beam this drops the costliest path, even one that squeeze_in has saved.
  @force_in(plain)
}

inline fn Path.cost_to_enter(self, letters: Alphabet) -> Int { @cost + letters.entry_fee(@state) }
