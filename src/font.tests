import ./canvas { Canvas }
import ./slow_canvas { sketch }

const characters: List<Char> = List.filled_by(95, i => Char(u8(32 + i))) + "°±²³µ".char_list()

test "each character has a glyph of its own" {
  glyphs = Set.of(characters.map(char => glyph_for(char)))
  expect glyphs.size == characters.size and not glyphs.has(empty_box)
}

test "any other character is an empty box" {
  for code in 0..0x110000 {
    char = Char.of(u32(code)) else continue
    if code is 0x2212 | 0x3bc { continue }  // These are drawn as the hyphen and the micro sign.
    if char is not ' '..='~' | '°' | '±' | '²' | '³' | 'µ' { expect glyph_for(char) == empty_box }
  }
}

test "every character is drawn as it is in the specimens" {
  expect characters.all(char => specimens.any(((text, _)) => text.char_list().has(char)))
  for (text, picture) in specimens {
    var canvas = Canvas(text.char_count() * char_width, glyph_height)
    canvas.text(0, 0, text, 255)
    expect sketch(canvas) == picture
  }
}

// These spell something where they can, so that a glyph under the wrong heading is easy to see.
const specimens: List<(Text, List<Text>)> = [
  (
    "-0123456789.",
    [
      ".......###....#....###...###.....#..#####...##..#####..###...###........",
      "......#...#..##...#...#.#...#...##..#......#........#.#...#.#...#.......",
      "......#..##...#.......#.....#..#.#..####..#........#..#...#.#...#.......",
      "#####.#.#.#...#......#....##..#..#......#.####....#....###...####.......",
      "......##..#...#.....#.......#.#####.....#.#...#..#....#...#.....#.......",
      "......#...#...#....#....#...#....#..#...#.#...#..#....#...#....#...##...",
      ".......###...###..#####..###.....#...###...###...#.....###...##....##...",
      "........................................................................",
    ],
  ),
  (
    "THE QUICK BROWN",
    [
      "#####.#...#.#####........###..#...#..###...###..#...#.......####..####...###..#...#.#...#.",
      "..#...#...#.#...........#...#.#...#...#...#...#.#..#........#...#.#...#.#...#.#...#.#...#.",
      "..#...#...#.#...........#...#.#...#...#...#.....#.#.........#...#.#...#.#...#.#...#.##..#.",
      "..#...#####.####........#...#.#...#...#...#.....##..........####..####..#...#.#.#.#.#.#.#.",
      "..#...#...#.#...........#.#.#.#...#...#...#.....#.#.........#...#.#.#...#...#.#.#.#.#..##.",
      "..#...#...#.#...........#..#..#...#...#...#...#.#..#........#...#.#..#..#...#.##.##.#...#.",
      "..#...#...#.#####........##.#..###...###...###..#...#.......####..#...#..###..#...#.#...#.",
      "..........................................................................................",
    ],
  ),
  (
    "FOX JUMPS OVER",
    [
      "#####..###..#...#.........###.#...#.#...#.####...####........###..#...#.#####.####..",
      "#.....#...#.#...#..........#..#...#.##.##.#...#.#...........#...#.#...#.#.....#...#.",
      "#.....#...#..#.#...........#..#...#.#.#.#.#...#.#...........#...#.#...#.#.....#...#.",
      "####..#...#...#............#..#...#.#.#.#.####...###........#...#.#...#.####..####..",
      "#.....#...#..#.#...........#..#...#.#...#.#.........#.......#...#.#...#.#.....#.#...",
      "#.....#...#.#...#.......#..#..#...#.#...#.#.........#.......#...#..#.#..#.....#..#..",
      "#......###..#...#........##....###..#...#.#.....####.........###....#...#####.#...#.",
      "....................................................................................",
    ],
  ),
  (
    "A LAZY DOG! µ²³",
    [
      ".###........#......###..#####.#...#.......####...###...###....#................##...###...",
      "#...#.......#.....#...#.....#.#...#.......#...#.#...#.#...#...#..................#....##..",
      "#...#.......#.....#...#....#...#.#........#...#.#...#.#.......#.........#...#...#......#..",
      "#####.......#.....#####...#.....#.........#...#.#...#.#.###...#.........#...#..###..###...",
      "#...#.......#.....#...#..#......#.........#...#.#...#.#...#...#.........#...#.............",
      "#...#.......#.....#...#.#.......#.........#...#.#...#.#...#.............##..#.............",
      "#...#.......#####.#...#.#####...#.........####...###...####...#.........#.##..............",
      "........................................................................#.................",
    ],
  ),
  (
    "the quick brown",
    [
      ".#....#...............................#.........#...........#.............................",
      ".#....#.........................................#...........#.............................",
      "###...####...###.........####.#...#..##....###..#..#........####..#.##...###..#...#.####..",
      ".#....#...#.#...#.......#...#.#...#...#...#.....#.#.........#...#.##..#.#...#.#...#.#...#.",
      ".#....#...#.#####.......#...#.#...#...#...#.....##..........#...#.#.....#...#.#.#.#.#...#.",
      ".#..#.#...#.#............####.#..##...#...#...#.#.#.........#...#.#.....#...#.#.#.#.#...#.",
      "..##..#...#..###............#..##.#..###...###..#..#........####..#......###...#.#..#...#.",
      "............................#.............................................................",
    ],
  ),
  (
    "fox jumps over",
    [
      "..##.......................#........................................................",
      ".#..#...............................................................................",
      ".#.....###..#...#.........##..#...#.##.#..####...####........###..#...#..###..#.##..",
      "###...#...#..#.#...........#..#...#.#.#.#.#...#.#...........#...#.#...#.#...#.##..#.",
      ".#....#...#...#............#..#...#.#.#.#.#...#..###........#...#.#...#.#####.#.....",
      ".#....#...#..#.#...........#..#..##.#.#.#.####......#.......#...#..#.#..#.....#.....",
      ".#.....###..#...#.......#..#...##.#.#.#.#.#.....####.........###....#....###..#.....",
      ".........................##...............#.........................................",
    ],
  ),
  (
    "a lazy dog? ±°",
    [
      ".............##...............................#..............###..........#....##...",
      "..............#...............................#.............#...#.........#...#..#..",
      ".###..........#....###..#####.#...#........####..###...####.....#.......#####.#..#..",
      "....#.........#.......#....#..#...#.......#...#.#...#.#...#....#..........#....##...",
      ".####.........#....####...#...#...#.......#...#.#...#.#...#...#...........#.........",
      "#...#.........#...#...#..#.....####.......#...#.#...#..####.........................",
      ".####........###...####.#####.....#........####..###......#...#.........#####.......",
      "...............................###.....................###..........................",
    ],
  ),
  (
    "(<[\{}]>)+*/=%^~",
    [
      "...#.....#...###.....##.##.....###...#.....#....................#.......##......#.........",
      "..#.....#....#......#.....#......#....#.....#.....#.....#.......#.......##..#..#.#........",
      ".#.....#.....#......#.....#......#.....#.....#....#...#.#.#....#..#####....#..#...#..#....",
      ".#....#......#.....#.......#.....#......#....#..#####..###....#...........#.........#.#.#.",
      ".#.....#.....#......#.....#......#.....#.....#....#...#.#.#..#....#####..#.............#..",
      "..#.....#....#......#.....#......#....#.....#.....#.....#...#...........#..##.............",
      "...#.....#...###.....##.##.....###...#.....#................#..............##.............",
      "..........................................................................................",
    ],
  ),
  (
    "\"'`,:;_|\\#$&@",
    [
      ".#.#....#....#..............................#...#......#.#....#....##....###..",
      ".#.#....#.....#..........##....##...........#...#......#.#...####.#..#..#...#.",
      ".........................##....##...........#....#....#####.#.#...#.#...#.###.",
      "............................................#.....#....#.#...###...#....#.#.#.",
      ".........................##.................#......#..#####...#.#.#.#.#.#.###.",
      "...................##....##....##...........#.......#..#.#..####..#..#..#.....",
      "....................#...........#...........#.......#..#.#....#....##.#..###..",
      "...................#...........#....#####.....................................",
    ],
  ),
]
