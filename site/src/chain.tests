import ./helpers { links_of, numbers }

const triangle = links_of([(0, :narrower, 1), (2, :broader, 1), (2, :broader, 0)])

fn from_zero(ids: [Int]) -> Chain { follow(triangle, MeaningId(0), ids.map(id => LinkId(id))) }

test "a link that's followed backward is read backward" {
  chain = from_zero([0, 1])
  expect chain.stops() == [MeaningId(0), MeaningId(1), MeaningId(2)]
  expect chain.possible.settled() == :narrower
}

test "a chain ends at a link that's gone, doesn't join on, or doubles back" {
  expect numbers(from_zero([0, 9, 1]).link_ids()) == [0]
  expect from_zero([1, 0]).hops.is_empty()
  expect numbers(from_zero([0, 1, 2]).link_ids()) == [0, 1]
}
