# A dead node blocks an activation until it's replaced.
cluster v2 v2 v1
put apples 5
crash n3
activate format 2    # Refused: n3 last declared v1, and won't declare again.
remove n3
join n4 v2           # It starts empty, and catches up from the leader.
activate format 2
join n5 v1           # Refused: format 2 is in force.
status
