################################
#@............................##
#..............................#
#######,,#########,,#######....#
#######,,#########,,#######....#
#F.............................#
#F............................##
################################
lap: F west
