# A chain with the longest runs, gaps and allowances.
resource small 1
job yearly  0 0 1 1 *          takes=366d uses=small move=400d
job endless * * * * *          takes=366d uses=small move=7d after=yearly gap=1d
job often   */2 * * * mon-fri  takes=1m   uses=small move=7d after=endless,yearly gap=1d
job leap    0 0 29 2 *         takes=366d uses=small move=7d after=often
