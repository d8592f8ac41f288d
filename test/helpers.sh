# What the scripts in this folder share. With no #! line, it isn't run as a test itself.

# Runs the file `script`, and leaves its report in `out`. It takes what to call the run if it fails,
# and then a time limit in seconds, if a minute doesn't suit.
run() {
  timeout "${2:-60}" "$PROGRAM" script > out || { echo "failed or took too long with $1"; exit 1; }
}

# Prints a script that asks five nodes for a million lookups, on an unreliable network. Its 50,000
# rounds each begin with the given awk statements, in which `i` is the round's number.
million_lookups() {
  awk '
    function partition_in_turn() {
      if (i % 5000 == 1000) print "partition n" (1 + int(i / 5000) % 5)
      if (i % 5000 == 4000) print "heal"
    }

    function register() { print "register service" i % 100, "address" i }

    BEGIN {
      print "nodes 5\ndelay 1ms to 9ms\nloss 2%\nduplicate 2%\nwait 1s"
      for (i = 0; i < 50000; i++) {
        '"$1"'
        print "lookup service" i % 97, "at n" (1 + i % 5), "times 20\nwait 1ms"
      }
    }'
}
