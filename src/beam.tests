import ./samples { blocks_of }
import ./seams { Style }

test "a field never straddles two words" {
  blocks = blocks_of(List.filled_by(22 * 5, i => copy "{i / 5 + 10}".bytes))
  nodes = seams.text_nodes(blocks, Pool.of_all(blocks))
  network = Network.new(Seams.new(blocks, nodes, Style.of(blocks), 1))
  expect network.words == 2 and network.places[20].field.mask == u64(7) << 60
  expect network.places[21].field.word == 1 and network.places[21].field.full == 5
}
