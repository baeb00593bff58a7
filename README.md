# claimtag

A library that issues short, handwritten claim codes from blocks leased to offline desks, and a
small command that drives it.
