# An export that can end in three ways. It's sound, but shipping by air means never being paid.
start: contract
end paid: receipt
end cancelled: void notice
end claimed: insurance payment

open: contract -> booking + invoice
cancel: booking + invoice -> void notice
ship by sea: booking -> 3 x BL
ship by air: booking -> AWB
present: invoice + 3 x BL -> receipt
report loss: invoice + 3 x BL -> claim form
settle claim: claim form -> insurance payment
recall: invoice + AWB -> void notice
