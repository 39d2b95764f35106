// An invented bay, to practise on. README.md describes the format.
title: Kelapa Bay
gear: nets, hand lines, traps, spears, gleaning

// North is up. # is land, . is open water, * is reef and " is seagrass.
chart:
  ###############################D############....
  ############################################....
  ##############.."""##########"""...#########....
  ###########A#.."""""""""""""""""...#########....
  #############..""""""""""""""""....#########....
  ############.....""""""""""""""....#########....
  ###########.......""""""""""".......########....
  ##########............"""...........###B###***..
  ####..""""...........................#####*****.
  ##C"""""""""............................#******.
  ###""""""""""...........................*******.
  ##"""""""""""............................*****..
  ##"""""""""""..............................**...
  ##""""""""""""..................................
  ###"""""""""""..................**..............
  ###"""""""""".................********..........
  ####"""""""""...............***********.........
  ####""""""""...............*****###*****........
  ####.""""""................****#####*****.......
  #####......................***###E##*****.......
  #####.............***......****#####****........
  #####..........*********...*****###*****........
  #########......*********...************.........
  ###########....*********......********..........
  #########F##....******.........*...*............
  ############....................................
  ##########......................................
  ##.###................G.........................
  ................................................
  ................................................

landmark: A the mosque
landmark: B the lighthouse
landmark: C the banyan tree
landmark: D the radio mast
landmark: E Turtle Rock
landmark: F the white cliff
landmark: G the channel beacon

// w west flats, n north flats, b mid bay, c cape, i island reef, s south reef, o offshore
places:
  ############################################....
  ############################################....
  ##############.."nn##########n""...#########....
  #############.."nnnnnnnnnnnnnnn"...#########....
  #############.."nnnnnnnnnnnnnnn....#########....
  ############....."nnnnnnnnnnnn"....#########....
  ###########......."nnnnnnn""".......########....
  ##########............"""...........#######c**..
  ####..""""............bb.............#####ccccc.
  ###""wwww"""....bbbbbbbbbbb.............#cccccc.
  ###wwwwwww"""..bbbbbbbbbbbbb...........cccccccc.
  ##wwwwwwwww"".bbbbbbbbbbbbbbb..........cccccccc.
  ##wwwwwwwww"".bbbbbbbbbbbbbbbb..........cccccc..
  ##wwwwwwwww"""bbbbbbbbbbbbbbbb............ccc...
  ###wwwwwwww"""bbbbbbbbbbbbbbb...**..............
  ###wwwwwwww""...bbbbbbbbbbbb..*iiiiii*..........
  ####wwwwww"""........bb.....*iiiiiiiii*.........
  ####"www""""...............*iiii###iiii*........
  ####.""""""................*iii#####iiii*.......
  #####......................iii######iiii*.......
  #####............sssss.....iiii#####iiii........
  #####..........sssssssss...iiiii###iiii*........
  #########......sssssssss...*iiiiiiiiii*.........
  ###########....sssssssss......iiiiiii*..........
  ############....sssssss........*...*............
  ############....................................
  ##########.......................oooooooooooo...
  ##.###.......................ooooooooooooooooooo
  ............................oooooooooooooooooooo
  ..............................oooooooooooooooooo

group: Gleaners
fishes: w; gleaning; all year; 180
fishes: n; gleaning; Apr-Oct; 120

group: Net crews
fishes: b n; nets; Nov-Mar; 900
fishes: b o; nets; Apr-Oct; 1400

group: Hand liners
fishes: i c o; hand lines; Apr-Nov; 700
fishes: b s; hand lines; Dec-Mar; 350

group: Trap setters
fishes: s w; traps; all year; 260
fishes: i; traps; May-Sep; 200

group: Spear divers
fishes: i; spears; Mar-Nov; 320
fishes: c; spears; Jun-Aug; 90
