import sim
import ./plain/seams as plain
import ./samples { as_bytes, blocks_of, cut, diary, noise, seams_between, seams_of, whole_pool }

test "a piece's first link is nearly always to its real successor" {
  blocks = blocks_of(cut(diary(1, 12_000), 300))
  nodes = seams_of(blocks).nodes
  positions = nodes.map(node => blocks[node.stock.block].names[0].to_int() else panic("a position"))
  var right = 0
  for at, node in nodes {
    right += Int(positions[node.links[0].to] == positions[at] + 1)
  }

  expect right >= 37
}

test "only text is linked, and a piece only follows itself if it has copies" {
  nodes = seams_of(blocks_of(as_bytes(["tick ", "tick ", "tock"]) + noise(1, [500]))).nodes
  expect nodes.map(node => node.links.map(link => link.to).sorted()) == [[0, 1], [0]]
}

test "any pieces can be weighed, and any text may start a file" (contents: List<List<u8>>) {
  seams = seams_of(blocks_of(contents))
  expect seams.starts.size == seams.nodes.size
}

test "the links are exactly the plain ones" (scale: u8) {
  piece_size = sim.one_of([1, 7, 60, 1100])
  files =
    List.filled_by(4, _ => samples.any_file(Sim.below(min(1 + Int(scale) * piece_size / 4, 4000))))
  blocks = blocks_of(files.flat_map(file => cut(file, piece_size)))
  nodes = text_nodes(blocks, whole_pool(blocks))
  expect seams_of(blocks) == plain.link(blocks, nodes, plain.Style.of(blocks), 1)
}

test "the links are the plain ones when spelling is learned from a sample" {
  few = cut(diary(1, 9000), 1500)
  blocks =
    blocks_of(few + List.filled_by(1300, at => concat(["{at}\n".repeat(300), few[at % 6][..at]])))
  nodes = copy text_nodes(blocks, whole_pool(blocks))[..8]
  expect blocks.sum(block => size_of_parts(block.summary.size)) > max_learned_bytes
  expect seams_between(blocks, nodes, 1) == plain.link(blocks, nodes, plain.Style.of(blocks), 1)
}
