# guestregs
Gives a virtual machine's control registers their read-only, write-to-clear and locking behavior
through a few precomputed masks.
