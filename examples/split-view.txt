# The log cuts a quorum off from the others, and shows it a history of its own for 450 rounds.
witnesses ann bob cat dan eve

history main 1000
history evil 1200 forks main at 613

show main@600 to ann bob cat dan eve

at 50 isolate cat dan eve
at 50 show main to ann bob
at 50 show evil to cat dan eve
at 500 rejoin cat dan eve
