# An export with one mistake of each kind.
start: contract
end: closed file

open file: contract -> booking + invoice
ship by sea: booking -> 3 x bill of lading
ship by air: booking -> air waybill
reject invoice: invoice -> discrepancy notice
reissue invoice: discrepancy notice -> invoice + certificate of origin
present documents: invoice + 2 x bill of lading -> closed file
