# Material 24 is two-by-four pine, and 16 is one-by-six oak.
board 24 2400
board 24 3600
offcut 24 700

# The third customer goes ahead of the second, since the stop is already at 600.
order 24 600 1
order 24 1500 1
order 24 600 1
done 1
done 2

# A split shows when the sawyer turns the next board over.
flaw 1 3 80 200
done 4
done 5

# The first customer finds a crack, and gets another piece.
flaw 3 2 250 400
done 6
done 6

# There's no oak today.
order 16 900 2
cancel 4

ledger 1
rack
board 24 8ft
