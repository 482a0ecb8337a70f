# These three are deadlocked, but b's probe can't reach c, so nobody can be sure.
request a 1 of b
request b 1 of c
request c 1 of a
cut b c
investigate a
