#......
...#F,@
###.F#.
lap: F east
