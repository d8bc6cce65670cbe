// Hands out things from the largest to the smallest, even while more are being added.

// JavaScript compares numbers quickest if they fit in 30 bits.
pub const largest = 1_000_000_000
pub type Extent = Int where 0 <= it <= largest

pub data Queued<T> { size: Extent, item: T }

fn is_larger<T>(a: Queued<T>, b: Queued<T>) -> Bool { a.size > b.size }

// `ceiling` is the size of the last thing that was taken.
pub type Queue<T> { heap: Heap<Queued<T>>, pub readonly ceiling: Extent }
  claim is_heap(@heap.items(), (a, b) => is_larger(a, b))
  // Nothing that's waiting is larger than anything that has been taken.
  claim every queued in @heap.items() { queued.size <= @ceiling }

// What's waiting, in no particular order.
pub spec fn Queue.waiting(self) -> [Queued<T>] { @heap.items() }

pub fn Queue.new<T>() -> Queue<T> {
  claim result.waiting().is_empty() and result.ceiling == largest

  Queue { heap: Heap<Queued<T>>(), ceiling: largest }
}

pub fn Queue.is_empty(self) -> Bool {
  claim result == @waiting().is_empty()

  @heap.is_empty()
}

// It's too late to add anything that's larger than what has already been taken.
pub fn Queue.add(edit self, size: Extent, take item: T) {
  proved require size <= @ceiling
  claim is_permutation(@waiting(), old @waiting() + [Queued { size, item }])
  claim @ceiling == old @ceiling

  @heap.push(Queued { size, item }, (a, b) => is_larger(a, b))
}

pub fn Queue.take_largest(edit self) -> Queued<T>? {
  claim (result is none) == old @is_empty()
  claim if result is some(queued) {
    is_permutation(@waiting() + [queued], old @waiting()) and queued.size == @ceiling
  } else {
    identical(self, old self)
  }

  claim @ceiling <= old @ceiling

  queued = try @heap.pop((a, b) => is_larger(a, b))
  @ceiling = queued.size
  queued
}
