type FewParts = Int where 2 <= it <= 7

fn all_of(parts: [Part]) -> List<Part?> { parts.map(part => some(part)) }

expect encode([1, 2, 3, 4, 5], 3) == [[1, 2, 3], [4, 5, 0], [251, 249, 253]]
expect encode([9], 4) == [[9], [0], [0], [247]]

test "a chunk reads back from all of its parts" (chunk: List<u8>, count: FewParts) {
  expect decode(all_of(encode(chunk, count)), chunk.size) == chunk
}

test "any one part can be rebuilt, but not two" (chunk: List<u8>, count: FewParts) {
  for gap in 0..count {
    var received = all_of(encode(chunk, count))
    received[gap] = none
    expect decode(received, chunk.size) == chunk

    received[(gap + 1) % count] = none
    expect decode(received, chunk.size) is none
  }
}

test "one wrong byte is noticed, even in the padding" {
  var parts = encode("talking book!", 4)
  edit byte = parts[each(0..4)][each(0..5)]
  byte = byte +% each(1, 128, 255)
  expect decode(all_of(parts), 13) is none
}

test "a part of the wrong size is noticed" {
  var parts = encode([0, 0, 0, 0], 3)
  parts[each(0..3)] = List.filled(each(0, 1, 3), u8(0))
  expect decode(all_of(parts), 4) is none
}
