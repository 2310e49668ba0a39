// Decides where a message should switch, move a window or go wide, by a beam search.
//
// A path is one way to code the text so far. At each character, every path tries the actions that
// reach it, and only the cheapest few results go on. So the work for a character is bounded, and
// the plan is good but not always the best. But one path that goes on is always as good as coding
// the letters of the current alphabet in a byte each, and leaving the state alone for symbols.

part proofs/planner

import ./alphabet { Alphabet, alphabet_after, is_of_large_script }
import ./codes { Action, is_direct, write_code }
import ./outlook { Outlook }
import ./windows { State, initial_state, slot_count, window_size }
import ./writer { Turn, fits, indexed_chars, state_after }

const beam_width = 8

// A path is dropped once it's more than this many bytes behind the cheapest. By then the cheapest
// could move a window to the other's alphabet, and be no worse off.
const slack = 2

// A full beam is thinned out at most once in this many characters, since that takes longer than
// searching one.
const thinning_interval = 8

// Thinning ignores a window that holds none of this many characters. Looking further would keep
// ties for the sake of a distant one.
const thinning_horizon = 16

// Once the trail has this many steps, the search commits to its cheapest path, to bound its memory.
const trail_limit = 4096

// One turn of a path, and where in the trail its previous one is. Paths share their early steps.
data Step { turn: Turn, previous: u16?, state: ProofOnly<State> }

// `action` is what the path did for the latest character, which isn't yet in the trail.
data Path { state: State, cost: Size, last: u16?, action: Action }

// The paths are in order of cost, and there's always at least one between characters.
type Beam { paths: [Path; beam_width], size: Size } where size <= beam_width

// Returns the turns for writer.write to take.
pub fn plan(text: Str) -> List<Turn> {
  claim never panics
  claim fits(result, text)

  // A direct character costs every path one byte, so the search leaves those out.
  var chars = List<Char>()
  chars.reserve(text.size / 2)
  for char in text.chars {
    invariant chars + indexed_chars(_rest) == indexed_chars(text)

    if not is_direct(Int(char)) { chars.push(char) }
  }

  var turns = List<Turn>(), trail = List<Step>(), beam = Beam.at(initial_state)
  var index = beam.count_settled(chars), next_thinning = 0
  var in_use: Alphabet? = none
  spec var origin = Origin { chars, state: initial_state }
  while index < chars.size {
    // The short trail is why a u16 can name a step, and commit needs a path to follow.
    invariant 0 <= index <= chars.size and trail.size < trail_limit and beam.size > 0
    invariant origin.chars == chars and origin.is_reached_by(turns)
    invariant origin.explains(trail) and beam.is_recorded_in(trail, origin)
    invariant beam.costs_at_most(4 * index)

    char = chars[index]
    later = chars[index + 1..]
    before = beam
    beam = before.after(char, Outlook(char, later))
    if beam.size == beam_width and index >= next_thinning {
      beam.thin_out(later.first_items(thinning_horizon))
      next_thinning = index + thinning_interval
    }

    in_use = alphabet_after(in_use, char)
    if in_use is some(letters) { beam.keep_plain_path(before, char, letters) }

    beam.record(index, edit trail, proof_only(origin))
    if trail.size >= trail_limit {
      beam.commit(edit trail, edit turns, proof_only(origin))
      spec origin = Origin { chars, state: beam.paths[0].state }
    }

    index += 1 + beam.count_settled(later)
  }

  beam.commit(edit trail, edit turns, proof_only(origin))
  turns
}

fn Beam.at(state: State) -> Beam {
  Beam { paths: [Path { state, cost: 0, last: none, action: :stay }; beam_width], size: 1 }
}

// Counts the leading characters that every path codes in its own mode at the same cost, with no
// reason to leave it. Most characters of real text are like that, and need no search.
fn Beam.count_settled(self, chars: [Char]) -> Size {
  claim never panics
  claim result <= chars.size

  paths = @paths[..@size]
  if @paths[0].state.mode is :wide(range) {
    if paths.any(path => path.state.mode != :wide(range)) { return 0 }
    for i, char in chars {
      if not range.holds(Int(char)) or not can_stay_wide(char, chars[i + 1..]) { return i }
    }

    return chars.size
  }

  var low = 0, high = Int.max_value()
  for path in paths {
    :narrow(slot) = path.state.mode else return 0
    low = max(low, path.state.start(slot))
    high = min(high, path.state.start(slot) + window_size)
  }

  chars.find_where(char => not (low <= Int(char) < high)) else chars.size
}

// Whether leaving a wide mode can wait, since a wide code is no longer than a switch. It can if no
// window could hold both this character and one of the next two, and one of the three is of a large
// script. A symbol may cost no more outside the mode, so a window can pay across any number of
// them.
fn can_stay_wide(char: Char, later: [Char]) -> Bool {
  next = later.first_items(2)
  (is_of_large_script(char) or next.any(is_of_large_script))
    and not next.any(other => (Int(other) - Int(char)).abs() < window_size)
}

fn Beam.after(self, char: Char, outlook: Outlook) -> Beam {
  proved require outlook.is_for(char), @costs_at_most(1 << 55)

  claim never panics
  claim if @size > 0 { result.size > 0 }
  claim every path in result.live() {
    any parent in @live() { path.follows(parent, char) }
  }

  var next = Beam { paths: @paths, size: 0 }
  for path in @paths[..@size] { next.branch(path, char, outlook) }
  next
}

// Offers each way for a path to code a character.
fn Beam.branch(edit self, path: Path, char: Char, outlook: Outlook) {
  proved require outlook.is_for(char), path.cost <= 1 << 55

  claim never panics
  claim @size > 0
  claim every child in @live() { child.follows(path, char) or (old self).live().has(child) }

  point = Int(char)
  @offer(path.then(char, :stay), outlook)

  // Nothing beats one byte, and any change of state can wait for a character that needs it.
  if path.state.mode is :narrow(slot) and path.state.holds(slot, point) { return }

  for slot in 0..slot_count {
    if path.state.holds(u8(slot), point) { @offer(path.then(char, :switch(u8(slot))), outlook) }
  }

  if point <= 0xFFFF { @offer(path.then(char, :widen), outlook) }

  outlook.each_useful_position(
    path.state,
    position => @offer(path.then(char, :move(position)), outlook),
  )
}

inline fn Path.then(self, char: Char, action: Action) -> Path {
  code = write_code(@state, char, action)
  Path { state: code.state, cost: @cost + code.size, last: @last, action }
}

// A change of mode adds one byte to a code, so a path that's a byte ahead can do whatever another
// with the same windows can.
fn Path.is_as_good_as(self, other: Path) -> Bool {
  @state.positions == other.state.positions
    and @cost + Int(@state.mode != other.state.mode) <= other.cost
}

// Adds a path if it's worth keeping, and drops any that it makes pointless.
inline fn Beam.offer(edit self, path: Path, outlook: Outlook) {
  claim never panics
  claim @size > 0
  claim every other in @live() { other == path or (old self).live().has(other) }

  if @size > 0 and path.cost > @paths[0].cost + slack { return }
  if @paths[..@size].any(other => other.is_as_good_as(path)) { return }

  var kept = 0
  for i in 0..@size {
    other = @paths[i]
    if other.cost <= path.cost + slack and not path.is_as_good_as(other) {
      @paths[kept] = other
      kept += 1
    }
  }

  @size = kept
  if kept < beam_width { @insert(path) } else { @squeeze_in(path, outlook) }
}

// Adds a path after those that cost no more.
inline fn Beam.insert(edit self, path: Path) {
  require @size < beam_width

  claim @size == old @size + 1
  claim every other in @live() { other == path or (old self).live().has(other) }

  var place = @size
  while place > 0 and @paths[place - 1].cost > path.cost {
    @paths[place] = @paths[place - 1]
    place -= 1
  }

  @paths[place] = path
  @size += 1
}

// Adds a path to a full beam, and drops the costliest. But if that one's window suits the coming
// characters better than any other's, the next costliest goes. A move costs more at first than a
// shift or a wide code, so paths that tie could otherwise shut it out for a whole run of letters.
fn Beam.squeeze_in(edit self, path: Path, outlook: Outlook) {
  require @size == beam_width

  claim @size == beam_width
  claim every other in @live() { other == path or (old self).live().has(other) }

  var costliest = path
  if path.cost < @paths[beam_width - 1].cost {
    costliest = @paths[beam_width - 1]
    @size -= 1
    @insert(path)
  }

  served = outlook.count_served(costliest.state)
  if @paths.all(other => outlook.count_served(other.state) < served) {
    @paths[beam_width - 1] = costliest
  }
}

// Drops each path that another can stand in for. Paths that only differ in windows that the text
// has left behind stay tied for good, and would leave no room for a move that takes a while to pay.
fn Beam.thin_out(edit self, coming: [Char]) {
  require @size > 0

  claim never panics
  claim @size > 0
  claim every other in @live() { (old self).live().has(other) }

  var kept = 1
  for i in 1..@size {
    invariant every other in @live() { (old self).live().has(other) }

    path = @paths[i]
    var is_needed = [false; slot_count]
    for slot in 0..slot_count {
      is_needed[slot] = coming.any(char => path.state.holds(u8(slot), Int(char)))
    }

    if not @paths[..kept].any(other => other.can_stand_in_for(path, is_needed)) {
      @paths[kept] = path
      kept += 1
    }
  }

  @size = kept
}

// Like is_as_good_as, but only counts those of the other's windows that are needed soon.
fn Path.can_stand_in_for(self, other: Path, is_needed: [Bool; slot_count]) -> Bool {
  has_mode = match other.state.mode {
    :wide(range) => @state.mode == :wide(range)
    :narrow(slot) => not is_needed[slot]
      or (@state.mode is :narrow(own) and @state.start(own) == other.state.start(slot))
  }

  if @cost + Int(not has_mode) > other.cost { return false }
  for slot in 0..slot_count {
    if is_needed[slot] and not @state.has_window(other.state.start(u8(slot))) { return false }
  }

  true
}

// Adds the plain way to code a character, from the path that was best placed for the alphabet,
// unless some path is now as well placed. Between two letters, moves for the symbols can crowd that
// one out, and the outlook offers no move for a letter if the next is too far off.
fn Beam.keep_plain_path(edit self, before: Beam, char: Char, letters: Alphabet) {
  proved require @size > 0, before.size > 0
  proved require before.costs_at_most(1 << 55), @costs_at_most(1 << 55)

  claim never panics
  claim @size > 0
  claim every path in @live() {
    (old self).live().has(path) or any parent in before.live() { path.follows(parent, char) }
  }

  // The cheapest path can't be beaten if it has no fee to pay.
  if letters.is_mode_of(@paths[0].state) { return }

  parent = before.paths[..before.size].min_by(path => path.cost_to_enter(letters))
    else panic("a beam always has a path")
  plain = parent.then(char, letters.action_for(parent.state, char))
  cost = plain.cost_to_enter(letters)
  if @paths[..@size].any(path => path.cost_to_enter(letters) <= cost) { return }

  if @size == beam_width { @size -= 1 }
  @insert(plain)
}

inline fn Path.cost_to_enter(self, letters: Alphabet) -> Int { @cost + letters.entry_fee(@state) }

// Adds to the trail the turns that the paths took for this character.
fn Beam.record(edit self, index: Size, edit trail: List<Step>, origin: ProofOnly<Origin>) {
  proved require trail.size < trail_limit, origin.explains(trail)
  proved require every path in @live() { path.is_pending(index, trail, origin) }

  claim never panics
  claim @size == old @size, trail.size <= old trail.size + beam_width
  claim every i in 0..@size { @paths[i].cost == old @paths[i].cost }
  claim origin.explains(trail) and @is_recorded_in(trail, origin)

  for edit path in @paths[..@size] {
    if path.action is :stay { continue }
    trail.push(Step {
      turn: Turn { index, action: path.action },
      previous: path.last,
      state: proof_only(path.state),
    })

    path.last = u16(trail.size - 1)
  }
}

// Appends the cheapest path's turns, and starts again from where it ends.
fn Beam.commit(
  edit self,
  edit trail: List<Step>,
  edit turns: List<Turn>,
  origin: ProofOnly<Origin>,
) {
  proved require @size > 0, trail.size < trail_limit + beam_width
  proved require origin.is_reached_by(turns), origin.explains(trail), @is_recorded_in(trail, origin)

  claim never panics
  claim self == Beam.at(old @paths[0].state) and trail.is_empty()
  claim Origin { chars: origin.chars, state: @paths[0].state }.is_reached_by(turns)

  first = turns.size
  var wanted = @paths[0].last
  for at, step in reverse trail {
    invariant if wanted is some(next) { next < at }
    invariant origin.state_at(trail, wanted) is some(state)
      and state_after(state, origin.chars, turns[first..].reversed()) == some(@paths[0].state)

    if wanted != u16(at) { continue }
    turns.push(step.turn)
    wanted = step.previous
  }

  turns[first..].reverse()
  proof turns_join(initial_state, origin.chars, old turns, turns[first..])
  trail.clear()
  self = Beam.at(@paths[0].state)
}
