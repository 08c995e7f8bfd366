// Small inputs for the tests, whose numbers are close enough together to tie and to just fit.
import ./task_set { Block }

type SmallTime = Int where 1 <= it <= 6
type SmallReload = Int where 0 <= it <= 5
type Die = Int where 1 <= it <= 6

pub data SmallBlock { time: SmallTime, reload: SmallReload, lock_roll: Die }

// Makes a chain with a first block and up to `max_rest` others, of which a few are locked.
pub fn small_chain(first: SmallBlock, rest: [SmallBlock], max_rest: Size) -> List<Block> {
  var blocks: List<Block> = [Block { name: "b0", time: first.time }]
  for SmallBlock { time, reload, lock_roll } in rest.first_items(max_rest) {
    blocks.push(Block { name: "b{blocks.size}", time, reload, is_locked: lock_roll == 4 })
  }

  blocks
}

// Makes a chain from each block's reload and time.
pub fn chain(blocks: [(Int, Int)]) -> List<Block> {
  List.filled_by(blocks.size, at => Block {
    name: "b{at}",
    reload: blocks[at].0,
    time: blocks[at].1,
  })
}
