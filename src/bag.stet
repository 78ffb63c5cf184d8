// A bag of documents: what a shipment holds, or what a step needs or gives.

// A document's position in the workflow's list of documents.
pub type Document = Size

pub type Count = Int where it >= 1
pub data Pile { document: Document, count: Count }

// A count has outgrown an Int.
pub data TooMany {}

// The piles are in order and none is empty, so bags with the same contents are equal.
pub type Bag { pub readonly piles: List<Pile> = [] }
  claim every j in 0..@piles.size {
    every i in 0..j { @piles[i].document < @piles[j].document }
  }

pub fn Bag.new() -> Bag {
  claim every document: Document { result.count(document) == 0 }

  Bag {}
}

pub fn Bag.of(pile: Pile) -> Bag {
  claim every document: Document {
    result.count(document) == if document == pile.document { pile.count } else { 0 }
  }

  Bag { piles: [pile] }
}

pub fn Bag.is_empty(self) -> Bool { @piles.is_empty() }

// How many papers there are in all, which may be too many for an Int.
pub fn Bag.copies(self) -> i128 { @piles.sum(pile => i128(pile.count)) }

// How many of a document the bag has, for claims. Code asks `count_of`.
pub spec fn Bag.count(self, document: Document) -> Int {
  claim 0 <= result <= Int.max_value()

  @piles.first_where(pile => pile.document == document)?.count else 0
}

// Where the document's pile is, or where it would go.
fn Bag.position(self, document: Document) -> Size {
  claim result <= @piles.size
  claim every i in 0..@piles.size { (@piles[i].document < document) == (i < result) }

  @piles.partition_point(pile => pile.document < document)
}

pub fn Bag.count_of(self, document: Document) -> Int {
  claim result == @count(document)

  if @piles.get(@position(document)) is some(pile) and pile.document == document {
    return pile.count
  }

  0
}

fn Bag.set(edit self, document: Document, count: Int) {
  require count >= 0
  claim every each: Document {
    @count(each) == if each == document { count } else { (old self).count(each) }
  }

  at = @position(document)
  if at < @piles.size and @piles[at].document == document {
    if count > 0 { @piles[at].count = count } else { _ = @piles.remove(at) }
  } else if count > 0 {
    @piles.insert(at, Pile { document, count })
  }
}

pub fn Bag.add(edit self, document: Document, count: Count) {
  claim if succeeds {
    every each: Document {
      @count(each) == (old self).count(each) + if each == document { count } else { 0 }
    }
  }

  @set(document, @count_of(document).checked_add(count) else fail TooMany {})
}

// Whether this bag has at least all that `other` has.
pub fn Bag.covers(self, other: Bag) -> Bool {
  claim result == every document: Document { other.count(document) <= @count(document) }

  other.piles.all(pile => pile.count <= @count_of(pile.document))
}

pub fn Bag.plus(take self, other: Bag) -> Bag {
  claim if succeeds {
    every document: Document {
      result.count(document) == (old self).count(document) + other.count(document)
    }
  }

  for pile in other.piles { @add(pile.document, pile.count) }
  self
}

// What this bag has beyond `other`.
pub fn Bag.beyond(take self, other: Bag) -> Bag {
  claim every document: Document {
    result.count(document) == max((old self).count(document) - other.count(document), 0)
  }

  for pile in other.piles {
    @set(pile.document, max(@count_of(pile.document) - pile.count, 0))
  }

  self
}

pub fn Bag.remove_all(edit self, document: Document) {
  claim every each: Document {
    @count(each) == if each == document { 0 } else { (old self).count(each) }
  }

  @set(document, 0)
}

// Whether the two bags have a document in common.
pub fn Bag.overlaps(self, other: Bag) -> Bool {
  claim result == any document: Document { @count(document) > 0 and other.count(document) > 0 }

  other.piles.any(pile => @count_of(pile.document) > 0)
}

pub proof fn same_counts_are_equal(a: Bag, b: Bag) {
  require every document: Document { a.count(document) == b.count(document) }
  claim a == b

  first_piles_are_equal(a, b, a.piles.size)
}

proof fn first_piles_are_equal(a: Bag, b: Bag, size: Size) {
  require size <= a.piles.size, every document: Document { a.count(document) == b.count(document) }
  claim size <= b.piles.size and every at in 0..size { a.piles[at] == b.piles[at] }
  decreases size

  if size == 0 { return }
  first_piles_are_equal(a, b, size - 1)
  mine = a.piles[size - 1]
  prove b.count(mine.document) == mine.count
}
