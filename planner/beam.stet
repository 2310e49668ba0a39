// The paths that the search keeps, and how they go on by one character.

part of planner

const beam_width = 8

// A path is dropped once it's more than this many bytes behind the cheapest. By then the cheapest
// could move a window to the other's alphabet, and be no worse off.
const slack = 2

// `action` is what the path did for the latest character, which isn't yet in the trail.
data Path { state: State, cost: Size, last: u16?, action: Action }

// The paths are in order of cost, and there's always at least one between characters.
type Beam { paths: [Path; beam_width], size: Size } where size <= beam_width

fn Beam.at(state: State) -> Beam {
  Beam { paths: [Path { state, cost: 0, last: none, action: :stay }; beam_width], size: 1 }
}

// Counts the leading characters that every path codes in its own mode at the same cost, with no
// reason to leave it. Most characters of real text are like that, and need no search.
fn Beam.count_settled(self, chars: [Char]) -> Size {
  claim never panics
  claim result <= chars.size

  paths = @paths[..@size]
  if @paths[0].state.mode is :wide(range) {
    if paths.any(path => path.state.mode != :wide(range)) { return 0 }
    for i, char in chars {
      if not range.holds(Int(char)) or not can_stay_wide(char, chars[i + 1..]) { return i }
    }

    return chars.size
  }

  var low = 0, high = Int.max_value()
  for path in paths {
    :narrow(slot) = path.state.mode else return 0
    low = max(low, path.state.start(slot))
    high = min(high, path.state.start(slot) + window_size)
  }

  chars.find_where(char => not (low <= Int(char) < high)) else chars.size
}

// Whether a character that's in the wide mode's range can take a wide code without a search.
fn can_stay_wide(char: Char, later: [Char]) -> Bool {
  next = later.first_items(2)

  // Only a large script is sure to cost more outside the mode. Symbols may not, so with just those
  // ahead, a window could pay off at a letter that's any distance away.
  if not is_of_large_script(char) and not next.any(is_of_large_script) { return false }

  // A wide code is no longer than a switch, so leaving can wait unless one window could hold both
  // this character and one of the next.
  not next.any(other => (Int(other) - Int(char)).abs() < window_size)
}

fn Beam.after(self, char: Char, outlook: Outlook) -> Beam {
  proved require outlook.is_for(char), @costs_at_most(cost_ceiling)

  claim never panics
  claim if @size > 0 { result.size > 0 }
  claim every path in result.live() {
    any parent in @live() { path.follows(parent, char) }
  }

  var next = Beam { paths: @paths, size: 0 }
  for path in @paths[..@size] { next.branch(path, char, outlook) }
  next
}

// Offers each way for a path to code a character.
fn Beam.branch(edit self, path: Path, char: Char, outlook: Outlook) {
  proved require outlook.is_for(char), path.cost <= cost_ceiling

  claim never panics
  claim @size > 0
  claim every child in @live() { child.follows(path, char) or (old self).live().has(child) }

  point = Int(char)
  @offer(path.then(char, :stay), outlook)

  // Nothing beats one byte, and any change of state can wait for a character that needs it.
  if path.state.mode is :narrow(slot) and path.state.holds(slot, point) { return }

  for slot in 0..slot_count {
    if path.state.holds(u8(slot), point) { @offer(path.then(char, :switch(u8(slot))), outlook) }
  }

  if point <= 0xFFFF { @offer(path.then(char, :widen), outlook) }

  outlook.each_useful_position(
    path.state,
    position => @offer(path.then(char, :move(position)), outlook),
  )
}

inline fn Path.then(self, char: Char, action: Action) -> Path {
  code = write_code(@state, char, action)
  Path { state: code.state, cost: @cost + code.size, last: @last, action }
}

// A change of mode adds one byte to a code, so a path that's a byte ahead can do whatever another
// with the same windows can.
fn Path.is_as_good_as(self, other: Path) -> Bool {
  @state.positions == other.state.positions
    and @cost + Int(@state.mode != other.state.mode) <= other.cost
}

// Adds a path if it's worth keeping, and drops any that it makes pointless.
inline fn Beam.offer(edit self, path: Path, outlook: Outlook) {
  claim never panics
  claim @size > 0
  claim every other in @live() { other == path or (old self).live().has(other) }

  if @size > 0 and path.cost > @paths[0].cost + slack { return }
  if @paths[..@size].any(other => other.is_as_good_as(path)) { return }

  var kept = 0
  for i in 0..@size {
    other = @paths[i]
    if other.cost <= path.cost + slack and not path.is_as_good_as(other) {
      @paths[kept] = other
      kept += 1
    }
  }

  @size = kept
  if kept < beam_width { @insert(path) } else { @squeeze_in(path, outlook) }
}

// Adds a path after those that cost no more.
inline fn Beam.insert(edit self, path: Path) {
  require @size < beam_width

  claim @size == old @size + 1
  claim every other in @live() { other == path or (old self).live().has(other) }

  var place = @size
  while place > 0 and @paths[place - 1].cost > path.cost {
    @paths[place] = @paths[place - 1]
    place -= 1
  }

  @paths[place] = path
  @size += 1
}

// Adds a path, in place of the costliest if the beam is full.
inline fn Beam.force_in(edit self, path: Path) {
  if @size == beam_width { @size -= 1 }
  @insert(path)
}
