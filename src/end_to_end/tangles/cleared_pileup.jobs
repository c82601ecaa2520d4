resource db 2
job j0 10 4 * * * takes=15m move=-20m uses=db:2
job j1 30 4 * * * takes=5m move=-30m
job j2 0 4 * * * takes=10m move=-5m
job j3 30 4 * * * takes=15m move=-20m uses=db:1
job j4 50 4 * * * takes=20m move=-5m after=j1
job j5 15 4 * * * takes=10m pinned uses=db:1
job j6 55 4 * * * takes=10m pinned after=j4
job j7 35 4 * * * takes=5m move=-5m after=j0,j2
job j8 30 4 * * * takes=5m pinned uses=db:1
job j9 0 4 * * * takes=20m move=-10m
job j10 0 4 * * * takes=5m move=+15m uses=db:1 after=j9
job j11 25 4 * * * takes=10m move=+5m after=j2,j10
job j12 10 4 * * * takes=15m move=+25m uses=db:2 after=j0
job j13 30 4 * * * takes=15m move=-25m uses=db:1 after=j0,j1
