# Hives on the Same Meadow

A beekeeping game for a class, served as a JSON API. Today's eggs become foragers weeks later, and
the students' colonies compete for the same short-lived blossoms.
