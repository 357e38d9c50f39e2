// Predicts a byte from the few before it, so it can tell whether a cut word carries on.
import parallel
import sorted/numbers

const context_size = 5

// Counts each run of up to six bytes in the text, in a tree for each first byte.
pub type Spelling { trees: List<Tree>, start: Context }

// The runs go from the shortest to the longest, and those that follow one context are together.
// `bytes` has the last byte of each. The first runs, up to five bytes long, also have a context.
type Tree { bytes: List<u8> = [], counts: List<u32> = [], contexts: List<Context> = [] }

// How often a run was followed by another byte, by how many different ones, and where those begin.
type Context { followed: u32, followers: u32, first: u32 }

pub fn Spelling.of(texts: [[u8]]) -> Spelling {
  trees = parallel.filled_by(256, first => Tree.of(texts, u8(first)))
  followers = u32(trees.count(tree => not tree.counts.is_empty()))
  Spelling {
    trees,
    start: Context { followed: u32(texts.sum(text => text.size)), followers, first: 0 },
  }
}

// A sequel is the bytes after a first one, as digits that are one higher. A 0 is past the text's
// end.
const digit_bits = 9

fn Tree.of(texts: [[u8]], first: u8) -> Tree {
  var sequels = List<Int>()
  for text in texts {
    var rest = text
    while rest.find(first) is some(at) {
      rest = rest[at + 1..]
      var sequel = 0
      for i in 0..context_size {
        sequel = (sequel << digit_bits) | if i < rest.size { Int(rest[i]) + 1 } else { 0 }
      }

      sequels.push(sequel)
    }
  }

  if sequels.is_empty() { return Tree {} }
  numbers.sort_ints(edit sequels)

  // Each run stands for a stretch of the sorted sequels, which its followers divide up.
  var tree = Tree { bytes: [first], counts: [u32(sequels.size)] }, starts: List<u32> = [0]
  for place in reverse 0..context_size {
    shift = place * digit_bits
    for run in tree.contexts.size..tree.bytes.size {
      var context = Context { followed: 0, followers: 0, first: u32(tree.bytes.size) }
      var at = Int(starts[run])
      end = at + tree.counts[run]
      while at < end {
        start = at
        while at < end and sequels[at] >> shift == sequels[start] >> shift { at += 1 }
        digit = (sequels[start] >> shift) % (1 << digit_bits)
        if digit == 0 { continue }
        tree.bytes.push(u8(digit - 1))
        tree.counts.push(u32(at - start))
        starts.push(u32(start))
        context.followed += u32(at - start)
        context.followers += 1
      }

      tree.contexts.push(context)
    }
  }

  tree.bytes.shrink_to_fit()
  tree.counts.shrink_to_fit()
  tree.contexts.shrink_to_fit()
  tree
}

inline fn Tree.follower(self, run: Int, byte: u8) -> Int? {
  context = @contexts[run]
  Int(context.first) + try @bytes[context.first..][..context.followers].find(byte)
}

// Returns the position of a run that starts with this tree's byte, if it was ever followed.
fn Tree.context_of(self, bytes: [u8]) -> Int? {
  if @bytes.is_empty() { return none }
  var run = 0
  for byte in bytes[1..] { run = try @follower(run, byte) }
  if @is_followed(run) { run } else { none }
}

inline fn Tree.is_followed(self, run: Int) -> Bool {
  run < @contexts.size and @contexts[run].followed > 0
}

inline fn Tree.count_of(self, run: Int?) -> u32 {
  if run is some(at) { @counts[at] } else { 0 }
}

// Blends what followed this context with the probability from a shorter one (Witten-Bell
// smoothing).
inline fn Context.refine(self, shorter: F64, count: u32) -> F64 {
  doubt = 2.0 * F64(@followers)
  (F64(count) + doubt * shorter) / (F64(@followed) + doubt)
}

// Returns the probability of the last byte, given only the ones before it.
fn Spelling.probability(self, bytes: [u8]) -> F64 {
  last = bytes.size - 1
  if @start.followed == 0 { return 1.0 / 256.0 }
  var probability = @start.refine(1.0 / 256.0, @trees[bytes[last]].counts.first() else 0)
  for start in reverse 0..last {
    tree = @trees[bytes[start]]
    run = tree.context_of(bytes[start..last]) else break
    probability =
      tree.contexts[run].refine(probability, tree.count_of(tree.follower(run, bytes[last])))
  }

  probability
}

// The first bytes of some pieces, as a tree that's listed depth first. `ends` has each piece's
// last twig.
pub type Openings { twigs: List<Twig>, ends: List<u32> }

// A byte of an opening, with its probability. `after` is where the twigs that grow from it end.
type Twig { byte: u8, depth: u8, after: u32, probability: F64 }

pub fn Spelling.openings(self, heads: [[u8]]) -> Openings {
  require heads.all(head => not head.is_empty())

  firsts = heads.map(head => head.first_items(context_size))
  var twigs = List<Twig>(), ends = List.filled(heads.size, u32(0))
  var path = List<Int>(), previous: [u8] = []
  for piece in firsts.sorted_indexes((a, b) => a < b) {
    bytes = firsts[piece]
    path.truncate(bytes.common_prefix(previous).size)
    for depth in path.size..bytes.size {
      path.push(twigs.size)
      probability = @probability(bytes[..=depth])
      twigs.push(Twig { byte: bytes[depth], depth: u8(depth), after: 0, probability })
    }

    for at in path { twigs[at].after = u32(twigs.size) }
    ends[piece] = u32(path[bytes.size - 1])
    previous = bytes
  }

  Openings { twigs, ends }
}

// The contexts that reach one byte into the tail, two bytes and so on, as far as they're known, and
// how much likelier they've made the opening so far.
type Reach { runs: [Int; context_size] = [0; context_size], count: Int = 0, ratio: F64 = 1.0 }

// Returns how many times likelier each opening is after this text than it is in general.
pub fn Spelling.likelihoods(self, tail: [u8], openings: Openings) -> List<F64> {
  var reaches = [Reach {}; context_size + 1]
  for length in 1..=min(context_size, tail.size) {
    context = tail.last_items(length)
    reaches[0].runs[length - 1] = @trees[context[0]].context_of(context) else break
    reaches[0].count = length
  }

  var ratios = List.filled(openings.twigs.size, 1.0), at = 0
  while reaches[0].count > 0 and at < ratios.size {
    twig = openings.twigs[at]
    reach = @extended(reaches[twig.depth], tail, twig)
    reaches[twig.depth + 1] = reach

    // If no context is known, later bytes only have longer ones, which are unknown too.
    end = if reach.count == 0 { Int(twig.after) } else { at + 1 }
    for edit ratio in ratios[at..end] { ratio = reach.ratio }
    at = end
  }

  openings.ends.map(end => ratios[end])
}

inline fn Spelling.extended(self, reach: Reach, tail: [u8], twig: Twig) -> Reach {
  var longer = Reach {}, probability = twig.probability
  for back in 0..reach.count {
    tree = @trees[tail[tail.size - 1 - back]]
    follower = tree.follower(reach.runs[back], twig.byte)
    probability = tree.contexts[reach.runs[back]].refine(probability, tree.count_of(follower))
    if longer.count == back and follower is some(run) and tree.is_followed(run) {
      longer.runs[back] = run
      longer.count += 1
    }
  }

  longer.ratio = reach.ratio * (probability / twig.probability)
  longer
}
