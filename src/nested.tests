// Builds sound workflows out of the pieces that README.md says are simplified away: sequences,
// parallel work, choices that rejoin and amendment loops, nested in any way.
import random { Rng }
import ./bag { Bag }
import ./net { Net, Step }

// The shipment starts with the documents of this many branches. Returns the number of documents
// too. With `has_side_papers`, a piece may keep papers on the side, for its steps to consult.
pub fn nested_net(
  seed: u64,
  branches: Int,
  depth: Int,
  has_side_papers: Bool = false,
) -> (Net, Size) {
  var builder = Builder { rng: random.new(seed), has_side_papers }
  end = builder.documents()
  start = builder.parallel(branches, end, depth)
  builder.rng.shuffle(edit builder.steps)
  (Net { start, ends: [end], steps: builder.steps }, builder.width)
}

type Builder { rng: Rng, has_side_papers: Bool, steps: List<Step> = [], width: Size = 0 }

fn Builder.documents(edit self) -> Bag {
  var fresh = Bag()
  for _ in 0..=@rng.below(2) {
    fresh.add(@width, 1 + @rng.below(2))
    @width += 1
  }

  fresh
}

// New documents, which may have an amendment loop for all of them or for one.
fn Builder.stage(edit self, depth: Int) -> Bag fails bag.TooMany {
  papers = @documents()
  if depth >= 0 and @rng.below(3) == 0 {
    var amended = Bag()
    amended.add(papers.piles[0].document, 1)
    if @rng.below(2) == 0 { amended = papers }
    notice = @stage(depth - 1)
    @piece(amended, notice, depth - 1)
    @piece(notice, amended, depth - 1)
  }

  papers
}

// Its steps may consult the side papers, unless they're in parallel and would have to share them.
fn Builder.piece(edit self, needs: Bag, gives: Bag, depth: Int, side: Bag = Bag())
    fails bag.TooMany {
  match if depth > 0 {
    @rng.below(if @has_side_papers { 6 } else { 4 })
  } else {
    0
  } {
    0 => {
      var consulted = Bag()
      for pile in side.piles {
        if @rng.below(2) == 0 { consulted.add(pile.document, 1 + @rng.below(pile.count)) }
      }

      @steps.push(Step { needs: needs.plus(consulted), gives: gives.plus(consulted) })
    }
    1 => {
      middle = @stage(depth - 1)
      @piece(needs, middle, depth - 1, side)
      @piece(middle, gives, depth - 1, side)
    }
    2 => {
      @piece(needs, gives, depth - 1, side)
      @piece(needs, gives, depth - 1, side)
    }
    3 => {
      drafts = @parallel(2, gives, depth - 1)
      @steps.push(Step { needs, gives: drafts })
    }
    else => {
      (papers, draft, finished) = (@documents(), @stage(depth - 1), @stage(depth - 1))
      @steps.push(Step { needs, gives: draft.plus(papers) })
      @piece(draft, finished, depth - 1, side.plus(papers))
      @steps.push(Step { needs: finished.plus(papers), gives })

      // The work in between may be optional.
      if @rng.below(2) == 0 { @steps.push(Step { needs: draft.plus(papers), gives }) }
    }
  }
}

// Returns the documents that the branches begin with.
fn Builder.parallel(edit self, branches: Int, gives: Bag, depth: Int) -> Bag fails bag.TooMany {
  var drafts = Bag(), results = Bag()
  for _ in 0..branches {
    (draft, finished) = (@stage(depth), @stage(depth))
    @piece(draft, finished, depth)
    drafts = drafts.plus(draft)
    results = results.plus(finished)
  }

  @steps.push(Step { needs: results, gives })
  drafts
}
