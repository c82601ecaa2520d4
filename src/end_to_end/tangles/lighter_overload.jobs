resource net 2
job j0 10 4 * * * takes=10m move=-5m
job j1 10 4 * * * takes=10m move=-5m
job j2 20 4 * * * takes=15m move=+15m uses=net:1
job j3 30 4 * * * takes=20m move=+5m
job j4 10 4 * * * takes=20m move=+15m uses=net:1
job j5 35 4 * * * takes=5m pinned after=j3
job j6 5 5 * * * takes=15m move=+5m after=j1,j3
job j7 15 4 * * * takes=5m pinned after=j0
job j8 15 4 * * * takes=20m pinned uses=net:2
job j9 15 4 * * * takes=20m move=+5m uses=net:1 after=j0,j1
job j10 25 4 * * * takes=10m move=-20m uses=net:1
job j11 10 4 * * * takes=10m pinned uses=net:1
job j12 35 4 * * * takes=20m move=+5m after=j9
job j13 25 4 * * * takes=10m move=-5m uses=net:2
