// Builds sound workflows out of the blocks that README.md says are simplified away: sequences,
// parallel work, choices that rejoin and amendment loops, nested in any way.
import random { Rng }
import ./bag { Bag }
import ./net { Net, Step }

// The shipment starts with the documents of this many branches. Returns the number of documents
// too.
pub fn block_net(seed: u64, branches: Int, depth: Int) -> (Net, Size) {
  var builder = Builder { rng: random.new(seed) }
  end = builder.documents()
  start = builder.parallel(branches, end, depth)
  builder.rng.shuffle(edit builder.steps)
  (Net { start, ends: [end], steps: builder.steps }, builder.width)
}

type Builder { rng: Rng, steps: List<Step> = [], width: Size = 0 }

fn Builder.documents(edit self) -> Bag {
  var fresh = Bag()
  for _ in 0..=@rng.below(2) {
    fresh.add(@width, 1 + @rng.below(2))
    @width += 1
  }

  fresh
}

// New documents, which may have an amendment loop for all of them or for one.
fn Builder.stage(edit self, depth: Int) -> Bag fails bag.TooMany {
  papers = @documents()
  if depth >= 0 and @rng.below(3) == 0 {
    var amended = Bag()
    amended.add(papers.piles[0].document, 1)
    if @rng.below(2) == 0 { amended = papers }
    notice = @stage(depth - 1)
    @block(amended, notice, depth - 1)
    @block(notice, amended, depth - 1)
  }

  papers
}

fn Builder.block(edit self, needs: Bag, gives: Bag, depth: Int) fails bag.TooMany {
  match if depth > 0 { @rng.below(4) } else { 0 } {
    0 => @steps.push(Step { needs, gives })
    1 => {
      middle = @stage(depth - 1)
      @block(needs, middle, depth - 1)
      @block(middle, gives, depth - 1)
    }
    2 => {
      @block(needs, gives, depth - 1)
      @block(needs, gives, depth - 1)
    }
    else => {
      drafts = @parallel(2, gives, depth - 1)
      @steps.push(Step { needs, gives: drafts })
    }
  }
}

// Returns the documents that the branches begin with.
fn Builder.parallel(edit self, branches: Int, gives: Bag, depth: Int) -> Bag fails bag.TooMany {
  var drafts = Bag(), results = Bag()
  for _ in 0..branches {
    (draft, finished) = (@stage(depth), @stage(depth))
    @block(draft, finished, depth)
    drafts = drafts.plus(draft)
    results = results.plus(finished)
  }

  @steps.push(Step { needs: results, gives })
  drafts
}
