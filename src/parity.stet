// The code that a chunk travels in. A chunk is cut into equal parts, and one more part is added so
// that the bytes at each position add up to 0, modulo 256. That's enough to notice one wrong part
// or to rebuild one missing part, which is all that a single liar can cause.

pub type Part = List<u8>

// The number of parts, including the check part.
pub type PartCount = Int where it >= 2

pub fn part_size(chunk_size: Size, part_count: PartCount) -> Size {
  claim result * (part_count - 1) >= chunk_size > (result - 1) * (part_count - 1)

  chunk_size.ceil_div(part_count - 1)
}

spec fn byte_at(part: [u8], at: Int) -> Int { Int(part.get(at) else 0) }

spec fn column_sum(parts: [Part], at: Int) -> Int { parts.sum(part => byte_at(part, at)) }

spec fn is_balanced(parts: [Part], width: Int) -> Bool {
  (every part in parts { part.size == width })
    and every at in 0..width { column_sum(parts, at) % 256 == 0 }
}

// Returns the part that would balance these. It's all zeros if they're balanced already.
fn balancing_part(parts: [Part], width: Size) -> Part {
  require every part in parts { part.size == width }
  claim result.size == width
  claim every at in 0..width { (column_sum(parts, at) + result[at]) % 256 == 0 }

  var balance = List.filled(width, u8(0))
  for part in parts { subtract(edit balance, part) }

  balance
}

fn subtract(edit total: [u8], part: [u8]) {
  require total.size == part.size
  claim every at in 0..part.size { total[at] == (old total)[at] -% part[at] }

  for at, byte in part { total[at] = total[at] -% byte }
}

pub fn encode(chunk: [u8], part_count: PartCount) -> List<Part> {
  claim result.size == part_count
  claim is_balanced(result, part_size(chunk.size, part_count))
  claim chunk.is_prefix_of(result.flat_map(part => part))

  width = part_size(chunk.size, part_count)
  var padded = copy chunk
  padded.grow_to(width * (part_count - 1), 0)

  var parts = List<Part>()
  for index in 0..part_count - 1 {
    invariant parts.size == index and every part in parts { part.size == width }
    invariant parts.flat_map(part => part) == padded[..index * width]

    parts.push(padded[index * width..(index + 1) * width])
  }

  parts.push(balancing_part(parts, width))
  parts
}

// Returns the chunk, or none if the parts don't fit together or more than one is missing.
pub fn decode(received: [Part?], chunk_size: Size) -> List<u8>? {
  require received.size >= 2
  claim if result is some(chunk) { chunk.size == chunk_size }

  width = part_size(chunk_size, received.size)
  parts = try complete(received, width)
  proof joined_size(parts, width)
  var chunk = parts.flat_map(part => part)
  chunk.truncate(chunk_size)
  chunk
}

// Fills in the missing part if there is one, and otherwise checks the balance.
fn complete(received: [Part?], width: Size) -> List<Part>? {
  claim if result is some(parts) { is_balanced(parts, width) and fills(parts, received) }
  claim every sent: List<Part> {
    if is_balanced(sent, width) and fills(sent, received) {
      (result is none) == (received.count(part => part is none) > 1)
    }
  }

  if received.count(part => part is none) > 1 { return none }
  var parts = received.map(part => copy part else List.filled(width, u8(0)))
  if parts.any(part => part.size != width) { return none }

  balance = balancing_part(parts, width)
  if received.find_where(part => part is none) is some(gap) {
    parts[gap] = balance
  } else if balance.any(byte => byte != 0) {
    return none
  }

  parts
}

spec fn fills(parts: [Part], received: [Part?]) -> Bool {
  parts.size == received.size
    and every index, part in received { part is none or part == parts[index] }
}

// Whatever happens to one part on its way, the others never decode to a wrong chunk. If that part
// arrives intact or not at all, they decode to the right one.
pub proof fn survives_one_bad_part(chunk: [u8], received: [Part?], bad: Int) {
  require received.size >= 2, 0 <= bad < received.size
  require every index, part in encode(chunk, received.size) {
    index == bad or received[index] == part
  }

  claim if decode(received, chunk.size) is some(decoded) { decoded == chunk }
  claim if received[bad] is none or received[bad] == encode(chunk, received.size)[bad] {
    decode(received, chunk.size) == chunk
  }

  sent = encode(chunk, received.size)
  width = part_size(chunk.size, received.size)
  if complete(received, width) is some(parts) {
    one_part_follows_from_the_rest(sent, parts, bad, width)
  }
}

proof fn one_part_follows_from_the_rest(a: [Part], b: [Part], odd: Int, width: Int) {
  require a.size == b.size, 0 <= odd < a.size, is_balanced(a, width), is_balanced(b, width)
  require every index, part in a { index == odd or part == b[index] }
  claim a == b

  prove b == a.with_item_at(odd, b[odd])
}

proof fn joined_size(parts: [Part], width: Int) {
  require every part in parts { part.size == width }
  claim parts.flat_map(part => part).size == parts.size * width
}
