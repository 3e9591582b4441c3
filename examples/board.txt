# Ann's screen shows two lists from one table of tasks.
index tasks state rank
put amy tasks 1 state=todo rank=1 title=Plan
put amy tasks 2 state=todo rank=2 title=Build
commit amy
subscribe ann next: bottom 1 tasks where state=todo by rank; done: range tasks where state=done by rank

# One bundle takes task 1 out of one list and puts it in the other.
put amy tasks 1 state=done rank=1 title=Plan
commit amy

# `next` stopped at task 2, so a task that ranks after it reruns nothing.
put bob tasks 3 state=todo rank=3 title="Ship it"
commit bob

# Ann is slow, so she never sees task 2 as done.
pause ann
put bob tasks 2 state=done rank=2 title=Build
commit bob
delete bob tasks 2
commit bob
resume ann
