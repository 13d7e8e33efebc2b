// The three dungeons. `Tile`, `Place` and `Level` say what the symbols in a plan mean.
import ./errands { meals, visit }
import ./level { Level }

pub const levels: List<Level> = [root_cellar, old_gaol, dragons_keep]

const root_cellar = Level {
  title: "The Root Cellar",
  story: "Someone dropped a bean. Mungo still wants his dinner, and a knight is coming to see a treasury that was built without stairs.",
  plan: """
    .......................
    .e.....................
    ###H#########~#########
    #..H.....#............#
    #..H..t..#............#
    #..H...l.#..........g.#
    ###H###########~#######
    #..H..#.*.........#...#
    #..H..#.....*.....#...#
    #..H..#*........t.#...#
    #..H..#......*....#...#
    #k.H..D...B.......D.a.#
    #######################
    """,
  days: 10,
  twine: 2,
  head_start: 13,
  errands: meals(:troll, :den, [1, 3, 5, 7, 9])
    + visit(:wizard, :library, 4, 5)
    + visit(:knight, :treasury, 8, 10),
}

const old_gaol = Level {
  title: "The Old Gaol",
  story: "Two beans, four doors, and a library whose only way in fell down years ago.",
  plan: """
    ...........................
    .........................e.
    ######~##############H#####
    #..........#.........H....#
    #..........#.....t...H....#
    #.l........#.........H..g.#
    ########~############H#####
    #....#.........#.....H....#
    #....#..t......#.....H....#
    #....#.........#.....H....#
    #.c..D.........D.....H..k.#
    ###########~#########H#####
    #....#......*.....#..H....#
    #....#.*........*.#..H....#
    #....#....t.......#..H....#
    #.p..D...B....B...D..H....#
    ###########################
    """,
  days: 12,
  twine: 2,
  head_start: 12,
  errands: meals(:slime, :pool, [1, 3, 5, 7, 9, 11])
    + meals(:skeleton, :crypt, [2, 5, 8, 11])
    + visit(:pedlar, :pool, 4, 5)
    + visit(:knight, :treasury, 7, 8)
    + visit(:wizard, :library, 10, 12),
}

const dragons_keep = Level {
  title: "The Dragon's Keep",
  story: "The stairs are gone. A dragon will wake up hungry on the floor above the larder, and Jack can only get in if the beanstalk gets out.",
  plan: """
    ...........................
    .....e.....................
    #############~#############
    #......#...........#......#
    #......#..t........#......#
    #....l.D...........D....g.#
    ###H############~##########
    #..H...#...........#......#
    #..H...#.......t...#......#
    #..H...#...........#......#
    #..H.c.D...........D...r..#
    ##########~################
    #....#........*......#....#
    #....#.*..........*..#....#
    #....#.........t.....#....#
    #.k..D...B.......B...D..a.#
    ###########################
    """,
  days: 14,
  twine: 3,
  head_start: 9,
  errands: meals(:troll, :den, [1, 3, 5, 7, 9, 11, 13])
    + meals(:dragon, :lair, [7, 10, 13])
    + meals(:skeleton, :crypt, [8, 12])
    + visit(:jack, :treasury, 12, 14),
}
