# unpick
Selective undo for your own operations: withdraw any past action and keep the later ones.
