# It's busy, and order 1 has no oak, so more overtaking is allowed.
settings
board 24 4800
offcut 24 350
order 16 900 1
order 24 600 5
done 1
done 2
done 3
settings 3 300 5
done 4

# The blade is swapped for a wider one while a cut is on the screen.
settings 5 300 5
done 5
ledger 1

# The rack is full, so only longer offcuts are kept.
settings 5 0 5
settings 5 500 5
done 6

# On Monday the limit is below order 1's count, so nobody goes ahead of it.
settings 5 500 2
order 24 600 1
show 1
board 16 900
done 7
settings
