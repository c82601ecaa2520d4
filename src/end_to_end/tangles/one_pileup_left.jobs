resource db 2
job j0 30 4 * * * takes=5m move=-40m uses=db:2
job j1 0 4 * * * takes=5m move=-35m
job j2 0 4 * * * takes=15m move=-40m uses=db:1
job j3 45 4 * * * takes=10m move=+5m uses=db:1
job j4 35 4 * * * takes=15m pinned uses=db:1
job j5 0 4 * * * takes=15m move=25m uses=db:1 after=j2
job j6 5 4 * * * takes=15m pinned after=j2
job j7 35 4 * * * takes=10m move=-10m uses=db:2 after=j0
job j8 50 4 * * * takes=15m pinned uses=db:1
job j9 40 4 * * * takes=15m move=-5m uses=db:1 after=j7
job j10 50 4 * * * takes=15m pinned after=j9
job j11 5 4 * * * takes=20m move=-35m uses=db:1 after=j1
job j12 50 4 * * * takes=15m move=+10m uses=db:2 after=j10,j11
job j13 30 4 * * * takes=20m move=-35m uses=db:1 after=j0
job j14 40 4 * * * takes=20m move=-10m after=j0
job j15 35 4 * * * takes=10m move=-20m uses=db:1 after=j0,j1
job j16 30 4 * * * takes=10m move=20m uses=db:1 after=j13
job j17 45 4 * * * takes=5m move=+15m after=j14,j15,j16
job j18 45 4 * * * takes=5m move=+30m uses=db:2 after=j17
