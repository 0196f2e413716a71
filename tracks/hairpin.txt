##############################
#@.........~~~~.........***###
#@.........~~~~...........**##
###########::::######.......*#
#F.........::::######........#
#F.................~~.......##
#F.................~~.....####
##############################
lap: F west
