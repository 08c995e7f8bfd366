import ./samples { chain }

test "a chain has a first block, with no boundary before it" {
  expect Chain.of(chain([(0, 1), (1, 1)])) is not none
  expect Chain.of(chain([])) is none
  expect Chain.of(chain([(1, 1), (1, 1)])) is none
  expect Chain.of([Block { name: "b", time: 1, boundary: each(:locked, :kept) }]) is none
}

test "a task's times, reloads and switches add up to an Int" {
  most = Int.max_value()
  expect cannot_overflow(chain([(0, 1), (most - 2, 1)]), 0)
  expect not cannot_overflow(chain([(0, 1), (most - 1, 1)]), 0)
  expect not cannot_overflow(chain([(0, most), (most, most)]), 0)
  expect cannot_overflow(chain([(0, 1), (most - 8, 1)]), 3)
  expect not cannot_overflow(chain([(0, 1), (most - 7, 1)]), 3)
  expect not cannot_overflow(chain([(0, most), (most, most)]), most)
}
