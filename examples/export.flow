# An export under a letter of credit, from Yokohama. It's sound.
start: contract
end: closed file

open file: contract -> credit request + booking + invoice

# The bank's side, with an amendment loop.
advise credit: credit request -> draft credit
ask for amendment: draft credit -> amendment request
amend credit: amendment request -> draft credit
accept credit: draft credit -> letter of credit

# The cargo's side, with a choice. A bill of lading comes as three originals.
clear customs: booking -> export permit
ship direct: export permit -> 3 x bill of lading
ship via Busan: export permit -> feeder receipt
transship: feeder receipt -> 3 x bill of lading

present documents: letter of credit + invoice + 3 x bill of lading -> payment advice
close file: payment advice -> closed file
