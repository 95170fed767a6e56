0     1     2     3     4     5     6     7     8     9     +     -     ²     ×     .     ,
.###. ..#.. .###. .###. ...#. ##### ..##. ##### .###. .###. ..... ..... ###.. ..... ..... .....
#...# .##.. #...# #...# ..##. #.... .#... ....# #...# #...# ..#.. ..... ...#. #...# ..... .....
#...# ..#.. ....# ....# .#.#. ####. #.... ...#. #...# #...# ..#.. ..... .##.. .#.#. ..... .....
#...# ..#.. ...#. ..##. #..#. ....# ####. ..#.. .###. .#### ##### ##### #.... ..#.. ..... .....
#...# ..#.. ..#.. ....# ##### ....# #...# .#... #...# ....# ..#.. ..... ####. .#.#. ..... .....
#...# ..#.. .#... #...# ...#. #...# #...# .#... #...# ...#. ..#.. ..... ..... #...# .##.. .##..
.###. .###. ##### .###. ...#. .###. .###. .#... .###. .##.. ..... ..... ..... ..... .##.. .##..
..... ..... ..... ..... ..... ..... ..... ..... ..... ..... ..... ..... ..... ..... ..... ..#..
..... ..... ..... ..... ..... ..... ..... ..... ..... ..... ..... ..... ..... ..... ..... .#...
a     b     c     d     e     f     g     h     i     j     k     l     m     n     o     p
..... #.... ..... ....# ..... ..##. ..... #.... ..#.. ...#. #.... .##.. ..... ..... ..... .....
..... #.... ..... ....# ..... .#..# ..... #.... ..... ..... #.... ..#.. ..... ..... ..... .....
.###. ####. .###. .#### .###. .#... .#### #.##. .##.. ..##. #..#. ..#.. ##.#. #.##. .###. ####.
....# #...# #...# #...# #...# ####. #...# ##..# ..#.. ...#. #.#.. ..#.. #.#.# ##..# #...# #...#
.#### #...# #.... #...# ##### .#... #...# #...# ..#.. ...#. ##... ..#.. #.#.# #...# #...# #...#
#...# #...# #...# #...# #.... .#... #...# #...# ..#.. ...#. #.#.. ..#.. #.#.# #...# #...# #...#
.#### ####. .###. .#### .###. .#... .#### #...# .###. ...#. #..#. .###. #.#.# #...# .###. ####.
..... ..... ..... ..... ..... ..... ....# ..... ..... #..#. ..... ..... ..... ..... ..... #....
..... ..... ..... ..... ..... ..... .###. ..... ..... .##.. ..... ..... ..... ..... ..... #....
q     r     s     t     u     v     w     x     y     z     D     F     P     R     S     #
..... ..... ..... .#... ..... ..... ..... ..... ..... ..... ####. ##### ####. ####. .#### .#.#.
..... ..... ..... .#... ..... ..... ..... ..... ..... ..... #...# #.... #...# #...# #.... .#.#.
.#### #.##. .#### ####. #...# #...# #...# #...# #...# ##### #...# #.... #...# #...# #.... #####
#...# ##..# #.... .#... #...# #...# #...# .#.#. #...# ...#. #...# ####. ####. ####. .###. .#.#.
#...# #.... .###. .#... #...# #...# #.#.# ..#.. #...# ..#.. #...# #.... #.... #.#.. ....# #####
#...# #.... ....# .#..# #..## .#.#. #.#.# .#.#. #...# .#... #...# #.... #.... #..#. ....# .#.#.
.#### #.... ####. ..##. .##.# ..#.. .#.#. #...# .#### ##### ####. #.... #.... #...# ####. .#.#.
....# ..... ..... ..... ..... ..... ..... ..... ....# ..... ..... ..... ..... ..... ..... .....
....# ..... ..... ..... ..... ..... ..... ..... .###. ..... ..... ..... ..... ..... ..... .....
