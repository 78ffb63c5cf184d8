The workflow has 8 documents and 6 steps.

Every step conserves:
  3 x contract + 2 x closed file + 3 x booking + bill of lading + 3 x air waybill = 3
    The end documents don't satisfy this, so no shipment can close cleanly.
  contract + closed file + invoice + discrepancy notice = 1

Simplified it to 5 steps, and explored 9 states.

STUCK: choosing "ship by air" instead of "ship by sea" can make closing impossible.
  After:   open file, ship by air
  Holds:   invoice + air waybill
  Waiting: "present documents" waits forever for 2 x bill of lading
  Futile:  reject invoice, reissue invoice

LEFT BEHIND: a shipment can close while it still holds bill of lading.
  After:   open file, ship by sea, present documents

ENDLESS PAPERS: each round of a loop creates another certificate of origin.
  After:   open file
  Repeat:  reject invoice, reissue invoice

NOT SOUND: this paperwork doesn't always finish cleanly.
