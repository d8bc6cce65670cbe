// Hands out things from the largest to the smallest, even while more are being added.

// JavaScript compares numbers quickest if they fit in 30 bits.
pub const largest = 1_000_000_000
pub type Extent = Int where 0 <= it <= largest

pub data Entry<T> { size: Extent, item: T }

fn is_larger<T>(a: Entry<T>, b: Entry<T>) -> Bool { a.size > b.size }

// `ceiling` is the size of the last entry that was taken.
pub type Queue<T> { heap: Heap<Entry<T>>, pub readonly ceiling: Extent }
  claim is_heap(@heap.items(), (a, b) => is_larger(a, b))
  // Nothing that's waiting is larger than anything that has been taken.
  claim every entry in @heap.items() { entry.size <= @ceiling }

// What's waiting, in no particular order.
pub spec fn Queue.entries(self) -> [Entry<T>] { @heap.items() }

pub fn Queue.new<T>() -> Queue<T> {
  claim result.entries().is_empty() and result.ceiling == largest

  Queue { heap: Heap<Entry<T>>(), ceiling: largest }
}

pub fn Queue.is_empty(self) -> Bool {
  claim result == @entries().is_empty()

  @heap.is_empty()
}

// It's too late to add anything that's larger than what has already been taken.
pub fn Queue.add(edit self, size: Extent, take item: T) {
  proved require size <= @ceiling
  claim is_permutation(@entries(), old @entries() + [Entry { size, item }])
  claim @ceiling == old @ceiling

  @heap.push(Entry { size, item }, (a, b) => is_larger(a, b))
}

pub fn Queue.take_largest(edit self) -> Entry<T>? {
  claim (result is none) == old @is_empty()
  claim if result is some(entry) {
    is_permutation(@entries() + [entry], old @entries()) and entry.size == @ceiling
  } else {
    identical(self, old self)
  }

  claim @ceiling <= old @ceiling

  entry = try @heap.pop((a, b) => is_larger(a, b))
  @ceiling = entry.size
  entry
}
