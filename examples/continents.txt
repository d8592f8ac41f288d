# A cluster that spans continents needs longer timeouts than the default ones.
nodes 5
delay 140ms
heartbeat 900ms
election 3s to 6s
campaign n1
wait 600ms
register api 10.0.0.1
wait 400ms

lookup api at n3 times 100
wait 2s
