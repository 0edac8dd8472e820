# Pilgrim Group Departure Planner

A TCP server on which stewards plan when walking groups leave their camps.

    stet build
    STEWARDS=amina:a-long-random-token tmp/main --listen 127.0.0.1:7000 --data data
