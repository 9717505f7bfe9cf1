# longnames

Gives long file names back to trees that were copied from old floppies.
