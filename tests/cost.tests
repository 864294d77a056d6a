// What a page costs. These count the bytes that it allocates, which unlike its time are the same in
// every run.
import keyset { Pager }
import sim
import ./numbers { key_of, one_to, page_of }

fn is_in(number: Int, chosen: Set<Int>) -> Bool { chosen.has(number) }

test "a page costs less than a byte for each member of the set that its filter carries" {
  source = one_to(100_000)
  pager = Pager(key_of, 2, filter: is_in(_, Set.of(source)))
  allocated = sim.bytes_allocated(() => {
    expect page_of(pager, :forward, :outside, source).items == [1, 2]
  })

  expect allocated < source.size
}
