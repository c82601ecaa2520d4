resource db 2
job j0 0 4 * * * takes=5m move=+5m
job j1 5 4 * * * takes=20m pinned uses=db:1
job j2 40 4 * * * takes=15m pinned
job j3 10 4 * * * takes=5m pinned uses=db:1
job j4 45 4 * * * takes=5m move=-5m after=j0,j2
job j5 10 4 * * * takes=20m pinned uses=db:1
job j6 5 4 * * * takes=15m move=+40m uses=db:1
job j7 20 4 * * * takes=15m move=5m uses=db:1
job j8 25 4 * * * takes=20m move=-15m
job j9 30 4 * * * takes=10m move=+20m uses=db:2 after=j7,j8
job j10 30 4 * * * takes=20m move=+30m after=j0,j9
job j11 50 4 * * * takes=20m move=+30m after=j10
