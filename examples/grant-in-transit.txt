# Each is blocked on the other, but b's grant is already on its way.
request a 1 of b
grant b to a delay 100000
request b 1 of a
investigate a
investigate b
