# Saw Counter Cut Caller

A library for a lumberyard counter's C program, which tells the sawyer what to cut next.
