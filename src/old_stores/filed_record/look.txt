cy: commit fan
history order --times
history gland
history rounds
history permit
history isolation
stale
