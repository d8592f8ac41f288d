# A new leader holds a lookup until it has committed an entry in its own term.
campaign n1
wait 12ms
lookup api at n1
wait 28ms

# A follower holds a checked lookup until it has applied the position that the check noted.
pause n2
register api 10.0.0.1
wait 20ms
lookup api at n2
wait 100ms
resume n2
