# Will This Carton Fold

Reads a flat carton drawn with cut and fold lines, folds it, and reports what's wrong with it.
