resource db 1
resource net 2
job j0 30 4 * * * takes=10m move=-5m
job j1 30 4 * * * takes=20m move=-15m
job j2 35 4 * * * takes=20m move=+5m uses=db:1 after=j0,j1
job j3 40 4 * * * takes=20m move=+25m uses=db:1
job j4 55 4 * * * takes=10m move=+5m uses=db:2,net:1 after=j2
job j5 5 5 * * * takes=15m move=+15m uses=db:1 after=j4
job j6 45 4 * * * takes=15m pinned uses=net:1
job j7 50 4 * * * takes=10m pinned uses=net:1
job j8 5 5 * * * takes=10m pinned
job j9 10 5 * * * takes=20m move=+5m after=j8
job j10 5 5 * * * takes=5m move=+5m uses=db:1 after=j0
job j11 30 5 * * * takes=15m pinned after=j9
job j12 40 5 * * * takes=5m move=-5m after=j9,j10
