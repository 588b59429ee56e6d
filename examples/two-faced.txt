# The log shows dan and eve a history whose entry 613 is different.
witnesses ann bob cat dan eve

history main 1000
history evil 1200 forks main at 613

show main to ann bob
show main@400 to cat    # cat is only behind
show evil to dan eve

at 2 leave bob          # bob misses all the excitement
at 80 return bob
