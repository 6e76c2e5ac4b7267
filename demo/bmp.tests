test "a file has its headers, and then blue, green and red from the bottom row up" {
  file = encode(Image { width: 1, height: 2, pixels: [1, 2, 3, 255, 4, 5, 6, 255] })
  expect file.starts_with("BM") and file.le32(2) == 62 and file.le32(10) == 54
  expect file.le32(18) == 1 and file.le32(22) == 2 and file.le16(28) == 32
  expect file[54..] == [6, 5, 4, 255, 3, 2, 1, 255]
}
