# Score proofs

An HTTP service where proofreaders pin corrections to places in a musical score, engravers fix them,
and printing waits until every instrument's part is agreed.
