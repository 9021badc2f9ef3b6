# fishlots

Grades a night's catch by size and freshness, and groups it into lots for the auction.
