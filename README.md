# Banquet conveyor dishwasher

A simulated tunnel dishwasher that kitchen software drives over TCP.

    stet build
    tmp/main --listen 127.0.0.1:9000

A request is one line. `TANKS` lists the tanks, and `STATUS` gives the simulated time.
