# Most of the cluster is rolled back just before an activation, which then can't commit.
cluster v2 v2 v2
elect n1
force n2 v1 &
force n3 v1 &
activate overflow 2  # n1 appends it, but the others decline it and elect a leader of their own.
wait 2s
activate overflow 2  # Refused: their declarations are recorded by now.
