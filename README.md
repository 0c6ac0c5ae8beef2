# Faster Road Directions
Answers road queries, respecting banned turns and temporary closures.
