test "things come out from the largest to the smallest, and none is lost" (sizes: List<Extent>) {
  var waiting = Queue<Extent>(), taken = List<Extent>()
  for size in sizes { waiting.add(size, size) }
  while waiting.take_largest() is some(queued) { taken.push(queued.item) }
  expect taken == sizes.sorted().reversed()
}
