# A node is rolled back while it's down, so its recorded declaration is out of date.
cluster v2 v2 v2
elect n1
crash n3
force n3 v1
activate format 2    # This commits, since the log says that n3 supports it.
put apples 5
start n3             # It stops at the activation.
status
crash n2 &
put pears 7          # n3 doesn't count, so this has no majority until n2 is back.
start n2
convert 1
downgrade format 1   # n3 resumes, from a copy of the leader's store.
