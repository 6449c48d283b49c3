# A node sleeps through an activation, and still gives each entry the meaning of its own position.
cluster v2 v2 v2
elect n1
crash n3
put before 65535
add before 10        # Under overflow 1 this wraps around.
activate overflow 2
put after 65535
add after 10         # Under overflow 2 it doesn't.
start n3
status
downgrade overflow 1 # This feature leaves no data behind, so there's nothing to convert.
