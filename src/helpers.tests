import ./bag { Bag }
import ./net { Net, Step }

// A bag with one document for each time that it's listed.
pub fn bag_of(documents: [Int]) -> Bag {
  var bag = Bag()
  for document in documents { bag.add(document, 1) }
  bag
}

// A generated net has five documents and at most seven steps, so that the steps often meet.
pub const document_count = 5

pub type Paper = Int where 0 <= it < document_count
pub type Papers = List<Paper> where it.size <= 3
pub data SmallStep { needs: Papers, gives: Papers }
pub type SmallSteps = List<SmallStep> where it.size <= 7

pub fn net_of(steps: [SmallStep]) -> Net {
  Net {
    start: bag_of([0]),
    end: bag_of([1]),
    steps: steps.map(step => Step {
      needs: bag_of(step.needs.map(paper => Int(paper))),
      gives: bag_of(step.gives.map(paper => Int(paper))),
    }),
  }
}
