# Elect a leader, register an address, and ask a follower for it 100 times.
campaign n1
wait 20ms
register api 10.0.0.1
wait 20ms
lookup api at n2 times 100
