resource db 2
resource net 100

job billing  0 0 * * *     takes=40m uses=db          pinned
job backup   0 0 * * *     takes=1h  uses=db,net:70   move=2h
job reindex  0 0 * * sun   takes=90m uses=db:2        move=+3h
job export   0 0 * * 1-5   takes=30m uses=db,net:50   move=1h
job payroll  0 0 31 * *    takes=45m uses=db:2        pinned
job poll     */25 * * * *  takes=12m uses=net:10      move=5m
