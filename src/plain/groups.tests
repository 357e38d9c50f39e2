// Finds the groups of piece sizes that add up to a file's size, with the fewest pieces first.
import /src/pool { Pool }
import /src/search { Search, Stop }

// A group takes this many pieces from this shelf of the pool, but doesn't say which ones.
pub data Share { shelf: Size, count: Size }

const steps_per_choice = 4

// The pool's pieces in a row, largest first, with a slot for each copy.
pub type Slots {
  sizes: List<Int> = [],
  shelves: List<u32> = [],
  shelf_ends: List<Int> = [],
  // Item i is the total size of the first i slots.
  totals: List<Int> = [0],
}

pub fn Slots.new(pool: Pool) -> Slots {
  var slots = Slots {}, total = 0
  for at, shelf in pool.shelves {
    for _ in 0..shelf.piece_count() {
      total += shelf.size
      slots.sizes.push(shelf.size)
      slots.shelves.push(u32(at))
      slots.totals.push(total)
    }

    slots.shelf_ends.push(slots.sizes.size)
  }

  slots
}

// Visits each group that has the size of the search's entry, once.
pub fn Slots.each_group(self, edit search: Search, visit: fn(edit Search, [Share]) fails Stop) {
  size = search.entry.size
  fewest = @totals.partition_point(total => total < size)
  for count in fewest..=@sizes.size {
    if @smallest_total(count) > size { break }
    @each_group_of(count, edit search, visit)
  }
}

// This keeps its own stack, since a group may have more pieces than recursion has room for.
fn Slots.each_group_of(
  self,
  count: Int,
  edit search: Search,
  visit: fn(edit Search, [Share]) fails Stop,
) {
  var chosen = List<Int>(), remaining: Int = search.entry.size, first_free = 0
  loop {
    search.spend(steps_per_choice)
    if chosen.size == count {
      visit(edit search, @shares_of(chosen))
    } else if @next_slot(first_free, count - chosen.size, remaining) is some(slot) {
      chosen.push(slot)
      remaining -= @sizes[slot]
      first_free = slot + 1
      continue
    }

    // Another slot of the same shelf would only give the same groups again.
    last = chosen.pop() else return
    remaining += @sizes[last]
    first_free = @shelf_ends[@shelves[last]]
  }
}

// Returns the first free slot that could be the largest of `wanted` slots that total `remaining`.
fn Slots.next_slot(self, first_free: Int, wanted: Int, remaining: Int) -> Int? {
  if first_free + wanted > @sizes.size { return none }
  largest = remaining - @smallest_total(wanted - 1)
  var slot = first_free
  if @sizes[slot] > largest {
    slot += @sizes[slot..].partition_point(size => size > largest)
  }

  end = try @totals.get(slot + wanted)
  if end - @totals[slot] >= remaining { slot } else { none }
}

fn Slots.smallest_total(self, count: Int) -> Int {
  @totals[@sizes.size] - @totals[@sizes.size - count]
}

fn Slots.shares_of(self, chosen: [Int]) -> List<Share> {
  chosen
    .chunks_by(slot => @shelves[slot])
    .map(run => Share { shelf: @shelves[run[0]], count: run.size })
}
