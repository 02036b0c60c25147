// Tells a lumberyard's sawyer what to cut next.
