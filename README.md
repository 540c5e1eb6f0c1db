# Mall Escalator Chain

A TCP server on which a mall's control room rehearses with simulated shoppers.

    stet build
    tmp/main --listen 127.0.0.1:9000

Connect, and send `help` for the commands.
