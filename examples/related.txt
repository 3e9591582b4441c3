# Each task on Ann's board brings its owner, and its last three comments with their authors.
index tasks rank
index comments task
put w users amy name=Amy
commit w
subscribe ann board: bottom 20 tasks by rank with owner (get users $owner) with last (top 3 comments where task=$ with author (get users $by))

# The task, its owner and its comment arrive in one bundle.
put w tasks 1 rank=1 owner=amy
put w comments 7 task=1 by=bob
commit w

# The board looked for Bob and didn't find him, so it hears when he's added.
put w users bob name=Bob
commit w
explain ann
