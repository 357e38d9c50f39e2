import ./samples { blocks_of, seams_of, whole_pool }

test "a count that would straddle two words is charged a new one" {
  expect words_to_count(List.filled(21, 5)) == 1 and words_to_count(List.filled(22, 5)) == 2
  expect words_to_count(List.filled(43, 5)) == 3
}

test "a link is open until its node's last copy is taken, on any page" {
  copies = each(1, 2, 5)
  blocks = blocks_of(List.filled_by(600, i => copy "{i / copies + 100}".bytes))
  linked = seams_of(blocks)
  network = Network.new(linked)
  for start in u32(linked.nodes.size)..u32(network.fans.size) {
    node = network.fans[start].to[0]
    var uses = copy network.first_uses
    all_open = network.open_links(start, 4, uses)
    for _ in 0..copies {
      expect network.open_links(start, 4, uses) == all_open and all_open & 1 == 1
      network.add_use(network.places[node], copy uses, edit uses)
    }

    expect network.open_links(start, 4, uses) == all_open - 1
    expect network.open_links(start, 3, uses) == 0
  }
}
