// Why a walk comes to every sequence that its group has the pieces for.
part of endings

// The choices and the quotas of a walk that hasn't taken any yet.
spec data Menu { choices: List<Choice>, quotas: List<Quota> }

spec fn Menu.quota_of(self, at: Int) -> Int { @choices.get(at)?.quota else -1 }

spec fn Menu.count_toward(self, quota: Int, path: [u32]) -> Int {
  path.count(at => @quota_of(at) == quota)
}

spec fn Menu.is_valid(self) -> Bool {
  (every at, choice in @choices {
    @quotas.get(choice.quota) is some(quota) and quota.first_choice <= at < quota.end_choice
  })
    and every position, quota in @quotas {
      every at in quota.first_choice..quota.end_choice { @quota_of(at) == position }
    }
}

spec fn Menu.allows(self, path: [u32]) -> Bool {
  opaque

  every at in path {
    @choices.get(at) is some(choice)
      and @quotas.get(choice.quota) is some(quota)
      and path.count_of(at) <= choice.copies_left
      and @count_toward(choice.quota, path) <= quota.left
  }
}

spec fn Menu.stepped(self, checksum: u32, at: Int) -> u32 {
  choice = @choices.get(at) else return 0
  product_of(checksum, @quotas.get(choice.quota)?.factor else 0) ^ choice.term
}

spec fn Menu.after(self, start: u32, path: [u32]) -> u32 {
  last = path.last() else return start
  @stepped(@after(start, path[..path.size - 1]), last)
}

// Whether these are what's left of the menu after the path.
spec fn Menu.leaves(self, path: [u32], choices: [Choice], quotas: [Quota]) -> Bool {
  choices.size == @choices.size
    and quotas.size == @quotas.size
    and (every at in 0..choices.size {
      (now, was) = (choices[at], @choices[at])
      now.block == was.block
        and now.term == was.term
        and now.quota == was.quota
        and now.copies_left == was.copies_left - path.count(it => it == at)
    })
    and every at in 0..quotas.size {
      (now, was) = (quotas[at], @quotas[at])
      now.factor == was.factor
        and now.first_choice == was.first_choice
        and now.end_choice == was.end_choice
        and now.left == was.left - @count_toward(at, path)
    }
}

spec fn Walk.is_free(self, at: Int) -> Bool {
  @choices.get(at) is some(choice)
    and choice.copies_left > 0
    and @quotas.get(choice.quota) is some(quota)
    and quota.left > 0
}

proof fn next_choice_is_free(walk: Walk, path: [u32]) {
  require walk.menu.allows(path), walk.path.size < path.size, walk.path.is_prefix_of(path)
  claim walk.is_free(path[walk.path.size])

  at = path[walk.path.size]
  prove path == walk.path + [at] + path[walk.path.size + 1..]
}

// Whether the path comes after all those that start with `taken`.
spec fn is_past(path: [u32], taken: [u32]) -> Bool {
  last = taken.last() else return false
  is_ahead(path, taken[..taken.size - 1], last + 1)
}

// Whether a walk that will try `next` after `taken` has yet to pass the path.
spec fn is_ahead(path: [u32], taken: [u32], next: Int) -> Bool {
  decreases taken.size

  (taken.is_prefix_of(path) and (taken.size == path.size or path[taken.size] >= next))
    or (taken.last() is some(last) and is_ahead(path, taken[..taken.size - 1], last + 1))
}

spec fn Stems.is_stem(self, path: [u32]) -> Bool {
  @walk.menu.allows(path) and path.size == @checksums.size - 1
}

spec fn Stems.has_to_come(self, path: [u32]) -> Bool {
  not @is_started or is_past(path, @walk.path)
}

spec fn offset_of(pool: Pool, group: [Share], share: Int) -> Int {
  decreases share

  if share <= 0 or share > group.size { return 0 }
  offset_of(pool, group, share - 1) + (pool.shelves.get(group[share - 1].shelf)?.stock.size else 0)
}

spec fn is_choice_for(
  choice: Choice,
  item: Stock,
  shelf: Shelf,
  direction: Direction,
  quota: Int,
) -> Bool {
  choice.block == item.block
    and choice.copies_left == item.copies
    and choice.quota == quota
    and choice.term
      == if direction == :forward {
        item.checksum
      } else {
        product_of(item.checksum, shelf.remove_factor)
      }
}

// Whether the menu has a quota for share `at`, and a choice for each block on its shelf.
spec fn Menu.has_share(self, pool: Pool, group: [Share], direction: Direction, at: Int) -> Bool {
  share = group.get(at) else return false
  shelf = pool.shelves.get(share.shelf) else return false
  quota = @quotas.get(at) else return false
  quota.left == share.count
    and quota.first_choice == offset_of(pool, group, at)
    and quota.factor
      == (if direction == :forward { shelf.append_factor } else { shelf.remove_factor })
    and every i, item in shelf.stock {
      @choices.get(quota.first_choice + i) is some(choice)
        and is_choice_for(choice, item, shelf, direction, at)
    }
}

spec fn Menu.is_for(self, pool: Pool, group: [Share], direction: Direction) -> Bool {
  opaque

  @choices.size <= u32.max_value()
    and every at in 0..group.size { @has_share(pool, group, direction, at) }
}
