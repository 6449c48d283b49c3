# A rolling upgrade, and the way back.
cluster v1 v1 v1
put apples 5
install n1 v2
install n2 v2
activate format 2    # Refused: n3 still runs v1.
install n3 v2
activate format 2
put pears 7          # This record is in format 2, which v1 can't read.
status
install n3 v1        # Refused: format 2 is in force.
downgrade format 1   # Refused: pears needs it.
convert 1
downgrade format 1
install n3 v1
