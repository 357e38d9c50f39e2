// Decides which attempts to make for each entry of the index.
import parallel
import ./groups { Slots }
import ./index { Entry }
import ./meet
import ./pieces { Block }
import ./pool { Pool }
import ./search { Effort, Search }

// Returns the finished search for each entry.
pub fn search_all(entries: [Entry], blocks: [Block], work_limit: Size) -> List<Search> {
  pool = Pool.of_all(blocks)
  slots = Slots.new(pool)
  effort = Effort { steps: work_limit, orders: 1e12 }
  parallel.map(entries, entry => {
    var search = Search.new(entry, work_limit)
    search.attempt(effort, true, (edit it) => meet.try_all_orders(blocks, pool, slots, edit it))
    search
  })
}
