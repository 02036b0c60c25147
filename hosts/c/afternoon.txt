# There's no oak, which is material 16, and its order soon holds up the saw.
board 24 4800
order 16 900 3 16 500 1
order 24 600 4
done 1
done 2
done 3

# The customer agrees to wait, and the saw goes on.
agree 1
done 4
backorders
show 1

withdraw 1
backorders
agree 1
agree 2
show 3

# How much oak will it take?
buy 16 800
buy 16 0
buy 16 2400
buy 24 2400
boards 16 2400 2
done 5
done 6
done 7
done 8

order 24 100 2001
buy 16 2400
