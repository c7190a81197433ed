// Whole reports from the real main, down to the last character of the table and the sketch.
import server/scenarios { CommandResult, run_command }
import ./main

fn expect_report(options: Str, file: Str, report: Str) {
  scenarios.run(main.main, autostart: false, files: [("trunk.txt", file)], () => {
    expect run_command("{options} trunk.txt")
      == CommandResult { exit_code: 0, stdout: "{report}\n\n{key}\n" }
  })
}

const key = """
  North is up.  # wood  . hollow  x wound  + center  o balance point  * weakest direction

  Angles are clockwise from north. Lengths are in the file's unit, and moduli in its cube.
  """

test "a spreadsheet's export, with a wound that has no radius" with scenarios {
  file = "\u{feff}Angle,Radius,Thickness\r\n# a beech, in cm\r\n360,35.5,12\r\n45, 36, 9.5\r\n"
    + "90,,OPEN # old scar\r\n\r\n135,34,7\r\n180,35,15\r\n"
    + "225,37,37\r\n270,36.5,22\r\n315,35,18\r\n"
  expect_report("", file, """
    Strength lost      50.9% in the weakest direction
    Weakest direction  bending toward 103.2° or 283.2°
    Bending axis       13.2° or 193.2°, through the balance point
    Section modulus    17146, against 34917 if solid
    Greatest loss      51.0%, bending toward 81.7° or 261.7°

    Readings           8, with a radius of 34 to 37
    Open wounds        67.5° to 112.5°
    Sound wood         60.5% of the area
    Balance point      7.995 from the center, toward 263.9°

    Bending toward  Modulus  If solid   Lost
        0° or 180°    28589     34912  18.1%
       15° or 195°    27067     35423  23.6%
       30° or 210°    24748     35743  30.8%
       45° or 225°    22033     35735  38.3%
       60° or 240°    19614     36005  45.5%
       75° or 255°    17776     35827  50.4%
       90° or 270°    17648     35297  50.0%
      105° or 285°    17163     34858  50.8%
      120° or 300°    18499     34489  46.4%
      135° or 315°    21216     34486  38.5%
      150° or 330°    24346     34302  29.0%
      165° or 345°    27630     34491  19.9%

                        ######
                  ##################
              #########################
            #############################
          #################################
         ###############...........#########
        ##############...............#######x
     * ##############.................######x
       #############........................xx
      #############..........................x
      ###############.o..#+..................x
      ####################...................x
      ###################...................xx
       ##################..............####xx  *
       ###################............#####x
        ###################........########
         #################################
           #############################
             #########################
                ###################
    """)
}

test "a loss that's below zero only in the table" with scenarios {
  file = "0 38 38\n60 40 14\n120 39 39\n180 40 29\n240 38 38\n300 40 40\n"
  expect_report("", file, """
    Strength lost      4.0% in the weakest direction
    Weakest direction  bending toward 58.5° or 238.5°
    Bending axis       148.5° or 328.5°, through the balance point
    Section modulus    44293, against 46154 if solid
    Caution            a loss is below zero because the farthest wood is now nearer the axis.
                       It doesn't mean that the damage has made the tree safer.

    Readings           6, with a radius of 38 to 40
    Open wounds        none
    Sound wood         94.2% of the area
    Balance point      0.5221 from the center, toward 213.4°

    Bending toward  Modulus  If solid   Lost
        0° or 180°    46115     46170   0.1%
       15° or 195°    46244     46423   0.4%
       30° or 210°    45300     46853   3.3%
       45° or 225°    44628     46423   3.9%
       60° or 240°    44309     46170   4.0%
       75° or 255°    45003     46783   3.8%
       90° or 270°    45874     47335   3.1%
      105° or 285°    46780     46896   0.2%
      120° or 300°    46482     46425  -0.1%
      135° or 315°    46973     46896  -0.2%
      150° or 330°    47281     47335   0.1%
      165° or 345°    46766     46783   0.0%

                        #####
                #####################
             ###########################
           ###############################
         ################################### *
        #####################################
       #######################################
       #######################################
       ######################.......###########
      ######################......#############
      ####################o####################
       ###################.####################
       #######################################
       #######################################
        #####################################
         ###################################
       *  #################################
            ##############################
              ##########################
                #####################
                     ############
    """)
}

test "four equal posts, which tie but have lost different shares" with scenarios {
  file = "10 30 6\n30 30 6\n40 30 open\n52 33 open\n70 30 open\n80 30 6\n"
    + "100 30 6\n120 30 6\n130 30 open\n145 30 open\n160 30 open\n170 30 6\n"
    + "190 30 6\n210 30 6\n220 30 open\n235 30 open\n250 30 open\n260 30 6\n"
    + "280 30 6\n300 30 6\n310 30 open\n325 30 open\n340 30 open\n350 30 6\n"
  expect_report("", file, """
    Strength lost      67.9% in the weakest direction
    Weakest direction  bending toward 75.8° or 255.8°
    Bending axis       165.8° or 345.8°, through the balance point
    Section modulus    6955, against 21690 if solid

    Readings           24, with a radius of 30 to 33
    Open wounds        35.0° to 75.0°, 125.0° to 165.0°, 215.0° to 255.0°, 305.0° to 345.0°
    Sound wood         19.8% of the area
    Balance point      at the center

    Bending toward  Modulus  If solid   Lost
        0° or 180°     6955     21366  67.4%
       15° or 195°     6955     21526  67.7%
       30° or 210°     6955     21590  67.8%
       45° or 225°     7063     20268  65.2%
       60° or 240°     7201     20326  64.6%
       75° or 255°     6955     21617  67.8%
       90° or 270°     6955     21556  67.7%
      105° or 285°     6955     21395  67.5%
      120° or 300°     6955     21263  67.3%
      135° or 315°     7063     21204  66.7%
      150° or 330°     7201     21203  66.0%
      165° or 345°     6955     21245  67.3%

                    xx###########
                xxxx.################
             xxxx.....##############xxxxx
            xx...................###....xxx
          #x##............................xx
         ######............................x
         #####.............................x   *
        #####...........................###xx
        #####...........................#####
        ####..............o..............####
        #####...........................#####
        xx###...........................#####
     *   x.............................#####
         xx...........................######
          xx...........................##x#
            xx...###...................xx
             xxxx##############.....xxxx
                ################.xxxx
                    ###########xx
    """)
}

test "a splinter" with scenarios {
  file = "0 40 open\n60 40 open\n120 40 open\n180 40 open\n240 40 open\n300 40 open\n"
    + "90.06 40 open\n90.07 40 40\n90.57 40 open\n"
  expect_report("", file, """
    Strength lost      100.0% in the weakest direction
    Weakest direction  bending toward 0.1° or 180.1°
    Bending axis       90.1° or 270.1°, through the balance point
    Section modulus    0.05000, against 50266 if solid

    Readings           9, with a radius of 40
    Open wounds        90.3° to 90.1°
    Sound wood         0.1% of the area
    Balance point      26.67 from the center, toward 90.2°

    Bending toward  Modulus  If solid    Lost
        0° or 180°  0.06184     50265  100.0%
       15° or 195°    3.034     50265  100.0%
       30° or 210°    5.900     50265  100.0%
       45° or 225°    8.364     50265  100.0%
       60° or 240°    10.26     50265  100.0%
       75° or 255°    11.45     50265  100.0%
       90° or 270°    11.87     50265  100.0%
      105° or 285°    11.47     50265  100.0%
      120° or 300°    10.30     50265  100.0%
      135° or 315°    8.420     50265  100.0%
      150° or 330°    5.969     50265  100.0%
      165° or 345°    3.111     50265  100.0%

                          *
                    xxxxxxxxxxxxx
               .xxxxx...........xxxxx.
             xxx.....................xxx
           xxx.........................xxx
         xxx.............................xxx
        xx.................................xx
       xx...................................xx
       x.....................................x
      xx.....................................xx
      x.......................................x
      x...................+############o######x
      x.......................................x
      xx.....................................xx
       x.....................................x
       xx...................................xx
        xx.................................xx
         xxx.............................xxx
           xxx.........................xxx
             xxx.....................xxx
               xxxxxx...........xxxxxx
                    xxxxxxxxxxxxx
                          *
    """)
}

test "a thin gap that's all bark, with a tolerance that leaves no wood" with scenarios {
  file = "0 30 1\n60 30 1\n120 30 15\n180 30 15\n240 30 15\n300 30 15\n"
  expect_report("--bark 1 --limit 100 --tolerance 15", file, """
    Strength lost      61.6% in the weakest direction
    Weakest direction  bending toward 30.0° or 210.0°
    Bending axis       120.0° or 300.0°, through the balance point
    Section modulus    8144, against 21206 if solid
    Under the bark     greatest loss 69.0%, with 1 taken off

    Limit              100%, with a tolerance of 15
    Cautious loss      100.0%, against 69.0% as measured
    Verdict            undecided
    Drill next         at 90.0°, 330.0°

    Readings           6, with a radius of 30
    Open wounds        none
    Sound wood         53.4% of the area
    Balance point      7.180 from the center, toward 210.0°

    Bending toward  Modulus  If solid   Lost
        0° or 180°     9853     21206  53.5%
       15° or 195°     8590     21206  59.5%
       30° or 210°     8144     21206  61.6%
       45° or 225°     8590     21206  59.5%
       60° or 240°     9853     21206  53.5%
       75° or 255°    11715     21206  44.8%
       90° or 270°    13843     21206  34.7%
      105° or 285°    15838     21206  25.3%
      120° or 300°    17302     21206  18.4%
      135° or 315°    15838     21206  25.3%
      150° or 330°    13843     21206  34.7%
      165° or 345°    11715     21206  44.8%

                    #############    *
               ###########....########
             ##########............#####
           ##########.................####
         ###########....................####
        ###########.......................###
       ###########.........................###
       ###########.........................###
      ############........................#####
      ###########........................######
      ###########.........+.............#######
      ###########.....................#########
      ############......o..........############
       #############.............#############
       ################.......################
        #####################################
         ###################################
           ###############################
             ###########################
               #######################
               *    #############
    """)
}
