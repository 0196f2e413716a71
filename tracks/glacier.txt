########################################################
########.........F...................~~~~~......########
#####............F@..................~~~~~.........#####
###..............F@..................~~~~~...........###
##.......#####################################........##
#.......#######################################AAAAAAAA#
#......###########.............################........#
#......#########.................#############.......**#
#CCCCCC########......#######......##########........***#
#......########.....#########.....::::::::.......****###
#~~~~~~########.....#########.....::::::::......****####
#~~~~~~########BBBBB#########......########......#######
#.......######......##########......######......########
##*................############................#########
###**.............##############..............##########
#####***........###################........#############
########################################################
lap: A south, B south, C north, F east
