# knots

A package that finds the strongly connected groups of a huge directed graph, on all cores.
