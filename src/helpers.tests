import ./bag { Bag }

// A bag with one document for each time that it's listed.
pub fn bag_of(documents: [Int]) -> Bag {
  var bag = Bag()
  for document in documents { bag.add(document, 1) }
  bag
}
