# A broken node is taken out, wiped, and put back under its own name.
cluster v2 v2 v2
put apples 5
activate format 2
force n3 v1          # It stops, since v1 can't run format 2.
join n3 v2           # Refused: n3 is still a member, and is left as it was.
remove n3
join n3 v1           # Refused: format 2 is in force.
join n3 v2           # It starts empty, and catches up from the leader.
status
