// Says which shaded pixels round their number of frames up, and which round it down.
//
// A gray's exact share of a cycle is some whole frames and some 255ths of one. Each pixel adds its
// own bias to that, and then rounds down. The biases repeat every 16 pixels each way, so a 16 by 16
// square has the same ones wherever it is.

part texture_laws

internal const texture_size = 16

// In 255ths of a frame. It's less than a whole one, so that black stays black.
internal type Bias = Int where 0 <= it < 255

// Each bias is here once, but for 127, which is here twice. That gives every gray the nearest
// total.
//
// Their order was found by simulated annealing. It scored how uneven each gray looks through a
// slight blur, and how closely the texture lines up with the ranks in cycles of 2 to 6 frames,
// which makes an area pulse. The usual Bayer matrix is no use here, since its half gray is the very
// checkerboard that a cycle of 2 frames blinks in. The tests check any other order that you try.
const biases: [[Bias; texture_size]; texture_size] = [
  [130, 145, 14, 191, 47, 234, 28, 194, 108, 161, 128, 83, 166, 120, 186, 92],
  [54, 197, 102, 160, 119, 81, 168, 125, 11, 206, 27, 248, 55, 219, 9, 250],
  [169, 34, 238, 63, 213, 20, 253, 71, 225, 90, 188, 106, 138, 75, 155, 111],
  [226, 84, 136, 6, 179, 104, 156, 35, 141, 52, 152, 18, 231, 42, 202, 23],
  [68, 183, 116, 203, 44, 227, 59, 201, 114, 239, 77, 210, 122, 177, 96, 143],
  [215, 17, 246, 76, 146, 131, 93, 171, 1, 184, 33, 162, 60, 4, 242, 49],
  [124, 95, 164, 31, 192, 13, 247, 46, 220, 99, 132, 251, 87, 190, 107, 159],
  [40, 208, 65, 233, 110, 174, 79, 127, 151, 69, 196, 15, 142, 212, 26, 229],
  [181, 129, 3, 154, 53, 224, 30, 204, 22, 237, 48, 109, 173, 67, 134, 82],
  [58, 252, 101, 195, 86, 137, 118, 180, 91, 158, 121, 223, 38, 236, 8, 200],
  [147, 19, 170, 41, 218, 10, 244, 64, 214, 5, 189, 78, 150, 98, 165, 117],
  [216, 74, 235, 113, 149, 72, 163, 37, 140, 57, 254, 21, 207, 51, 245, 29],
  [105, 139, 56, 185, 24, 199, 100, 232, 115, 167, 94, 126, 182, 133, 85, 178],
  [228, 7, 205, 89, 249, 127, 50, 187, 16, 209, 32, 230, 66, 12, 193, 43],
  [80, 172, 123, 39, 153, 0, 217, 88, 148, 73, 175, 103, 144, 240, 112, 157],
  [25, 241, 70, 222, 97, 176, 135, 61, 243, 45, 221, 2, 198, 36, 62, 211],
]

internal inline fn bias_at(x: Size, y: Size) -> Bias { biases[y % texture_size][x % texture_size] }
