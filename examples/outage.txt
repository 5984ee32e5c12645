# Nodes 0, 1 and 2 own the amphora's records. Two of them are down when it's treated.
crash 1
crash 2
write 4 T1 amphora Removed soluble salts
wait 50
status

# The fallback goes down too, but its disk keeps the copies and their hints.
crash 3
wait 500
restart 3
restart 1
wait 20
status

# Writing the same treatment again, at another node, adds nothing.
write 0 T1 amphora Removed soluble salts
recover
disks
