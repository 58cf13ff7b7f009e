# quotamatch
Sends each item to its best-scoring destination, after a learned handicap that gives the
destinations their target shares.
