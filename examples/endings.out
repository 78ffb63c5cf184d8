The workflow has 9 documents and 8 steps.

Every step conserves:
  3 x contract + 3 x receipt + 3 x void notice + 3 x insurance payment + 3 x booking + BL + 3 x AWB + 3 x claim form = 3
  contract + receipt + void notice + insurance payment + invoice + claim form = 1

Simplified it to 7 steps, and explored 7 states.

ENDING: a shipment can close as "paid".
  After:   open, ship by sea, present
  Lost by: cancel, ship by air, report loss

ENDING: a shipment can close as "cancelled".
  After:   open, cancel
  Lost by: ship by sea

ENDING: a shipment can close as "claimed".
  After:   open, ship by sea, report loss, settle claim
  Lost by: cancel, ship by air, present

SOUND: closing always stays possible, and leaves nothing behind.
